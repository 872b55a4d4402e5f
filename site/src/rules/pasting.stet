// Reads a line that the curator pastes: a specimen's number, name, date and locality.
import unicode
import ./features { Region }
import ./label { Label }

pub data Pasted { number: Text, name: Text, date: Text = "", locality: Text = "" }

pub table Flaw    | reason: Str {
  no_number       | "It has no specimen number."
  no_name         | "It has no name."
  too_many_fields | "It has more than four fields."
  repeated_number | "That number is already in the drawer."
}

pub fn nonblank_lines(text: Str) -> List<Text> {
  text.lines().filter(line => unicode.trim(line) != "").map(line => copy line)
}

pub fn fields_of(line: Str) -> List<Text> {
  separator: u8 = if line.has('\t') { '\t' } else { '|' }
  line.split(separator).list().map(field => copy unicode.trim(field))
}

// Whichever fields the line doesn't have are blank.
pub fn Pasted.of(fields: [Text]) -> Pasted {
  Pasted {
    number: fields.get(0) else "",
    name: fields.get(1) else "",
    date: fields.get(2) else "",
    locality: fields.get(3) else "",
  }
}

// This never guesses, since "near Great Wood" may be outside it.
pub fn Pasted.region(self) -> Region? {
  Region.all.first_where(region => unicode.equals_no_case(region.label, @locality))
}

pub fn Pasted.has_unread_locality(self) -> Bool { @locality != "" and @region() is none }

pub fn Pasted.label(self) -> Label {
  claim result.name == @name and result.date == @date and not result.allows_older_books
  claim if @region() is some(region) {
    result.evidence == [:region(region)]
  } else {
    result.evidence.is_empty()
  }

  region = @region() else return Label { name: @name, date: @date }
  Label { name: @name, date: @date, evidence: [:region(region)] }
}
