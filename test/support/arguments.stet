// Lets a script be run by hand at another size.

// Returns the script's argument at this index, or `usual` if there isn't one.
pub fn number_or(usual: Int, at: Int = 0) -> Int {
  arguments = Env.args()
  given = arguments.get(at) else return usual
  given.to_int() else panic("each argument has to be a number")
}
