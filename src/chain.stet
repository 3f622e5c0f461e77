// Follows the marks on the pieces, and says which pieces make up a record. It never sees their
// data.
import ./descriptor { Length, Mark }

// Pieces in a row that seem to belong to one record. `offset` is where the first is in the input.
pub data Stretch { offset: Size, has_first: Bool, pieces: Size = 0, bytes: Size = 0 }

// What came after a stretch that isn't a record.
pub type Ending = last_piece | next_record | damage | end_of_input

pub data Broken { stretch: Stretch, ending: Ending }

// What to do with a piece's data.
pub type Action =
  | pass    // It's a record by itself.
  | start   // Hold it, in place of whatever is held.
  | append  // Add it to what's held.
  | finish  // Add it to what's held, which is then a record.
  | drop

pub data Step { action: Action, broken: Broken? = none }

// `marks` are those of all the pieces since the input was last interrupted.
pub type Chain {
  stretch: Stretch? = none,
  pub readonly marks: ProofOnly<List<Mark>> = proof_only([]),
}
  claim (@stretch is some(stretch) and stretch.has_first) == awaits_last(@marks)
  claim (@stretch is not none) == is_open(@marks)

pub fn Chain.new() -> Chain { Chain {} }

// Whether the marks end with a first piece, and then only middle ones.
pub spec fn awaits_last(marks: [Mark]) -> Bool {
  mark = marks.last() else return false
  mark == :first or (mark == :middle and awaits_last(marks[..marks.size - 1]))
}

// Whether the marks stop in the middle of a record, with or without its first piece.
pub spec fn is_open(marks: [Mark]) -> Bool { marks.last() is some(:first | :middle) }

// Whether a piece with this mark cuts off an open chain, or ends one that has no first piece.
pub spec fn shows_break(marks: [Mark], mark: Mark) -> Bool {
  (mark is :whole | :first and is_open(marks)) or (mark is :last and not awaits_last(marks))
}

pub inline fn Chain.follow(edit self, mark: Mark, offset: Size, size: Length) -> Step {
  claim @marks == old @marks + [mark]

  // A record is a whole piece, or else a first, any middles and a last, with nothing between them.
  claim (result.action == :pass) == (mark == :whole)
  claim (result.action == :start) == (mark == :first)
  claim (result.action == :append) == (mark == :middle and awaits_last(old @marks))
  claim (result.action == :finish) == (mark == :last and awaits_last(old @marks))

  // Every other chain is given as broken, even if its pieces are empty.
  claim (result.broken is not none) == shows_break(old @marks, mark)

  // No byte goes missing without a report, and none is reported twice.
  claim old @pending_bytes() + size
    == @pending_bytes()
      + (if result.action == :pass { size } else { 0 })
      + (if result.action == :finish { old @pending_bytes() + size } else { 0 })
      + (if result.broken is some(broken) { broken.stretch.bytes } else { 0 })

  @marks = proof_only(@marks + [mark])
  match mark {
    :whole => Step { action: :pass, broken: ended_by(@stretch.take(), :next_record) }
    :first => {
      before = replace(edit @stretch, Stretch { offset, has_first: true }.with_piece(size))
      Step { action: :start, broken: ended_by(before, :next_record) }
    }
    :middle => {
      stretch = (@stretch else Stretch { offset, has_first: false }).with_piece(size)
      @stretch = stretch
      Step { action: if stretch.has_first { :append } else { :drop } }
    }
    :last => {
      stretch = (@stretch.take() else Stretch { offset, has_first: false }).with_piece(size)
      if stretch.has_first { return Step { action: :finish } }
      Step { action: :drop, broken: Broken { stretch, ending: :last_piece } }
    }
  }
}

// Call this wherever pieces may be missing, so that no chain reaches across.
pub fn Chain.interrupt(edit self, ending: Ending) -> Broken? {
  claim @marks == [] and @pending_bytes() == 0
  claim (result is not none) == is_open(old @marks)
  claim old @pending_bytes() == if result is some(broken) { broken.stretch.bytes } else { 0 }

  @marks = proof_only([])
  ended_by(@stretch.take(), ending)
}

pub spec fn Chain.pending_bytes(self) -> Int {
  if @stretch is some(stretch) { stretch.bytes } else { 0 }
}

fn Stretch.with_piece(self, size: Length) -> Stretch {
  Stretch { ..self, pieces: @pieces + 1, bytes: @bytes + size }
}

fn ended_by(stretch: Stretch?, ending: Ending) -> Broken? {
  Broken { stretch: try stretch, ending }
}
