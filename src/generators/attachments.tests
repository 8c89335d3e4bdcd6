// Draws an attachment that holds a line, in any form and inside any emails. It calls none of the
// program's code.
import ../sample_mail { attached_email, covered, file, multipart, plain, text_file }

pub table Form  | is_searched: Bool {
  text_file     | true
  inline_file   | true
  unlabeled     | true
  not_utf8      | true
  utf16         | true
  bad_charset   | true
  bad_encoding  | true
  flowed        | true
  email         | true
  quoted        | true
  below_divider | true
  cut_short     | true
  no_boundary   | true
  subject       | false
  html_email    | false
  html_version  | false
  html_file     | false
  drawing       | false
}

fn Form.holding(self, line: Str) -> Text {
  html = "Content-Type: text/html\n\n{line}"
  multipart_header = "Content-Type: multipart/mixed; boundary=lost\n\n"
  match self {
    :text_file => text_file("Second half\r\n{line}\r\n")
    :inline_file => "Content-Disposition: inline; filename=ecn.txt\n\n{line}"
    :unlabeled => file("application/octet-stream", "ECN.TXT", line)
    :not_utf8 => text_file(concat(["Gr", [0xf6, 0xdf], "e\n{line}"]))
    :utf16 => {
      var bytes: List<u8> = [0xff, 0xfe]
      for char in line.chars { bytes.put_le16(u16(Int(char))) }
      file("text/plain", "ecn.txt", bytes)
    }
    :bad_charset => file("text/plain; charset=martian", "ecn.txt", line)
    :bad_encoding => text_file(line).replace("\n\n", "\n\n*")
    :flowed => attached_email(
      "Content-Type: text/plain; format=flowed; delsp=yes\n\n{line.replace(":", " \n:")}"
    )
    :email => attached_email(plain(line))
    :quoted => attached_email("In-Reply-To: <a>\n\nAgreed.\n\n> {line}")
    :below_divider => attached_email("In-Reply-To: <a>\n\n-----Original Message-----\n{line}")
    :cut_short => attached_email("{multipart_header}--lost\n\n{line}")
    :no_boundary => attached_email("{multipart_header}{line}")
    :subject => attached_email(plain("Hello")).replace("ECN 104", line)
    :html_email => attached_email(html)
    :html_version => attached_email(multipart("alternative", [plain("Hello"), html]))
    :html_file => file("text/html", "ecn.html", line)
    :drawing => file("application/pdf", "drawing.pdf", line)
  }
}

type Envelope = email | global | encoded | unlabeled | digest | html_only | beside_drawing

fn Envelope.around(self, attachment: Text) -> Text {
  content = covered("FYI", [attachment])
  match self {
    :email => attached_email(content)
    :global => "Content-Type: message/global\n\n{content}"
    :encoded => file("message/rfc822", "ecn.eml", content)
    :unlabeled => file("application/octet-stream", "ecn.eml", content)
    :digest => multipart("digest", ["\n\nHello", "\n{content}"])
    :html_only => attached_email(multipart("mixed", ["Content-Type: text/html\n\nFYI", attachment]))
    :beside_drawing =>
      attached_email(covered("FYI", [file("image/png", "board.png", "PNG"), attachment]))
  }
}

type Envelopes = List<Envelope> where it.size <= 5

pub data Attachment { form: Form, envelopes: Envelopes }

pub fn Attachment.holding(self, line: Str) -> Text {
  var part = @form.holding(line)
  for envelope in @envelopes { part = envelope.around(part) }
  part
}
