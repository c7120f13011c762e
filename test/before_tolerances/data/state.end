
153789258 43499 70 2 5649
