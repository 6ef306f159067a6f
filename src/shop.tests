test "an address is http or https and then more" {
  scheme = each("https://", "http://")
  expect is_address(scheme + each("a", "/", "shop.example/?q=\"<灯>\"&copy=1#top", "a\u{200f}"))
  expect not is_address(scheme) and not is_address(" {scheme}a")
}

test "an address with any other scheme is refused" {
  start = each("", "//", "https:/", "https:", "HTTPS://", "ftp://", "javascript:http://")
  expect not is_address("{start}shop.example")
}

test "an address has no space or control character, and is all UTF-8" {
  stray_byte = system.decode_file_name([0xe9])
  fault = each(" ", "\u{a0}", "\u{2028}", "\t", "\n", "\u{0}", "\u{7f}", "\u{9f}", stray_byte)
  expect not is_address(each("http://{fault}a", "http://a{fault}b", "http://a{fault}"))
}

test "an address is linked to as it is, even if it's an unusual one" {
  address = each("https://ida@shop.example", `https://shop.example/a\b`, "http://:x", "http://%zz")
  expect link_tag(address).text() == "<a href=\"{address}\">"
}

test "nothing in an address can end its attribute or its tag" {
  expect link_tag(`https://a/"><b>'&copy=&amp;`).text()
    == `<a href="https://a/&quot;&gt;&lt;b&gt;&#39;&amp;copy=&amp;amp;">`
}
