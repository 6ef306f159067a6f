// Tells which of the sample's pages are too slight for it to open with, or to stop on.
import ./labels

// A page with less than this may have just an epigraph, or her name and address.
const min_page_words = 100

// The words are counted as they're published, without the page's headings.
pub fn is_short(text_words: Int) -> Bool { text_words < min_page_words }

// Whether headings with these labels make a part's page.
pub fn is_for_part(heading_labels: [labels.Kind]) -> Bool {
  heading_labels.has(:part) and heading_labels.all(kind => kind == :part)
}
