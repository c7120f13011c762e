.identity { min-width: 0; white-space: normal; overflow-wrap: anywhere }
.address { font-weight: 600 }
.name { overflow: clip; font-size: .9em }
