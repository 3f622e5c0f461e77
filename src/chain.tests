// Each letter is a mark's initial, or x for damage. The result has each piece's action, and each
// broken chain as [offset+pieces ending].
fn follow_all(letters: Str) -> Text {
  var chain = Chain(), words = List<Text>()
  for offset, letter in letters.bytes {
    if Mark.all.first_where(mark => mark.name[0] == letter) is some(mark) {
      step = chain.follow(mark, offset, 10)
      note(step.broken, edit words)
      words.push(step.action.name)
    } else {
      note(chain.interrupt(:damage), edit words)
    }
  }

  note(chain.interrupt(:end_of_input), edit words)
  words.join(" ")
}

fn note(broken: Broken?, edit words: List<Text>) {
  if broken is some(Broken { stretch, ending }) {
    words.push("[{stretch.offset}+{stretch.pieces} {ending.name}]")
  }
}

test follow_all {
  ""        => ""
  "wflfmml" => "pass start finish start append append finish"
  "fmw"     => "start append [0+2 next_record] pass"
  "ffl"     => "start [0+1 next_record] start finish"
  "fwl"     => "start [0+1 next_record] pass [2+1 last_piece] drop"
  "fll"     => "start finish [2+1 last_piece] drop"
  "mmlw"    => "drop drop [0+3 last_piece] drop pass"
  "mfl"     => "drop [0+1 next_record] start finish"
  "fxml"    => "start [0+1 damage] drop [2+2 last_piece] drop"
  "wxw"     => "pass pass"
  "wfm"     => "pass start append [1+2 end_of_input]"
}
