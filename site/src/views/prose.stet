// Draws text in which *asterisks* mark the italics, as scientific names need.
pub view Prose(text: Str) {
  for i, part in text.split('*').list() key i {
    if i % 2 == 1 { <i>{part}</i> } else { {part} }
  }
}
