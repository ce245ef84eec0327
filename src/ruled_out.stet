// A panic that no input can reach. Each caller has to prove that it never makes the call.
pub fn ruled_out(what: Str) -> never {
  proved require false

  panic("{what}, which was proved impossible")
}
