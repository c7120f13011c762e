// Who someone is, as a manager is shown it.

// Anyone can join under any name, and only the address is known to be theirs. So that comes first,
// and each has a box of its own, which keeps a name from pushing, covering or reversing the
// address.
pub view Identity(address: Str, name: Str) {
  <div class="identity">
    <div class="address" dir="ltr">{address}</div>
    <div class="name muted">{name}</div>
  </div>
}
