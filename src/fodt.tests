// Builds flat OpenDocument files for the tests.

pub fn file(body: Str, styles: Str = "") -> Text {
  """
    <?xml version="1.0" encoding="UTF-8"?>
    <office:document xmlns:office="urn:oasis:names:tc:opendocument:xmlns:office:1.0"
      xmlns:text="urn:oasis:names:tc:opendocument:xmlns:text:1.0"
      xmlns:style="urn:oasis:names:tc:opendocument:xmlns:style:1.0"
      xmlns:table="urn:oasis:names:tc:opendocument:xmlns:table:1.0"
      xmlns:draw="urn:oasis:names:tc:opendocument:xmlns:drawing:1.0"
      xmlns:fo="urn:oasis:names:tc:opendocument:xmlns:xsl-fo-compatible:1.0"
      xmlns:dc="http://purl.org/dc/elements/1.1/">
    <office:automatic-styles>{styles}</office:automatic-styles>
    <office:body><office:text>{body}</office:text></office:body>
    </office:document>
    """
}

pub fn p(content: Str) -> Text { "<text:p>{content}</text:p>" }

pub fn comment(text: Str) -> Text {
  "<office:annotation><dc:creator>Ann</dc:creator>{p(text)}</office:annotation>"
}
