// The rule for Sh and SH, as it's met on the way back. The form of a capital says what can follow
// it, so SH at the start of a word can only be Ш if another capital is next.

// What a piece of Latin stands for.
pub type Form =
  | caseless
  | small
  | capital      // A capital that has only one form.
  | capitalized  // Ш as Sh.
  | all_caps     // Ш as SH.

// What has just been read, and which cases may be next. In USh and USH, Ш follows a capital.
pub table Context | is_capital: Bool | small: Bool | capital: Bool | caseless: Bool {
  open            | false            | true        | true          | true
  after_capital   | true             | true        | true          | true
  no_capital_next | true             | true        | false         | true   // Sh
  small_next      | true             | true        | false         | false  // USh
  capital_next    | true             | false       | true          | false  // SH
  no_small_next   | true             | false       | true          | true   // USH
}

// The end of a name counts as a space would.
pub fn Context.can_end(self) -> Bool { @caseless }

// Returns none if the form can't be next.
pub fn Context.after(self, form: Form) -> Context? {
  match form {
    :caseless if @caseless => :open
    :small if @small => :open
    :capital if @capital => :after_capital
    :capitalized if @capital => if @is_capital { :small_next } else { :no_capital_next }
    :all_caps if @capital => if @is_capital { :no_small_next } else { :capital_next }
    else => none
  }
}
