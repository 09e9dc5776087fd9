// Lemmas for the aligner's claims.

part of aligning

proof fn matches_need_no_edit(texts: Texts, edits: [Edit], from: Place, to: Place) {
  require texts.explained_by(edits, from), texts.agree(from, to)

  claim texts.explained_by(edits, to)
}
