// A browser would break a line at the dash in "3–12", so each pair gets an element that can't wrap.
pub view Prose(text: Str) {
  for i, word in text.words().list() key i {
    if i > 0 { " " }
    if word.contains("–") { <b class="pair">{word}</b> } else { {word} }
  }
}
