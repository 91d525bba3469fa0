// An inbox's pieces are those of its updates.

part of inbox

proof fn finds_pieces(inbox: Inbox) {
  claim every update in inbox.updates {
    every index: Int { inbox.piece(update.cut, index) == update.piece(index) }
  }

  claim every cut: Cut {
    every index: Int {
      inbox.piece(cut, index) is none or any update in inbox.updates { update.cut == cut }
    }
  }
}

proof fn joins_same(inbox: Inbox, gathering: Gathering, new: Piece, count: Int) {
  require every index: Int { gathering.piece(index) == inbox.piece(new.cut, index) }
  require count <= 1 << 56
  decreases count
  claim gathering.joined(new, count) == inbox.joined(new, count)

  if count > 0 { joins_same(inbox, gathering, new, count - 1) }
}
