fn described(line: Str) -> Text {
  label = of_line(line) else return "-"
  "{label.kind.name} {label.tail.name}"
}

test described {
  "Chapter 1"                       => "chapter nothing"
  "CHAPTER TWENTY-ONE"              => "chapter nothing"
  "** Chapter One Hundred Two **"   => "chapter nothing"
  "Ch. XIV."                        => "chapter nothing"
  "Chapter 3: The Storm"            => "chapter title"
  "Chapter Three—The Storm"         => "chapter title"
  "Chapter 3\nThe Storm"            => "chapter title"
  "Chapter 11 was their only hope." => "chapter run_on"
  "Part Two"                        => "part nothing"
  "Prologue"                        => "named nothing"
  "Epilogue - Spring"               => "named title"
  "- 7 -"                           => "number nothing"
  "IX"                              => "number nothing"
  "7. The Storm"                    => "number title"
  "Part of her knew"                => "-"
  "Book. One more."                 => "-"
  "“Chapter one,” he read."         => "-"
  "I did"                           => "-"
  "Ill"                             => "-"
  "One-way"                         => "-"
  "10:30"                           => "-"
  "1984"                            => "-"
  ""                                => "-"
}

fn number_in(line: Str) -> Int? { of_line(line)?.number }

test number_in {
  "Chapter 007"                     => 7
  "NINETEEN"                        => 19
  "Part Twenty-One"                 => 21
  "Chapter Two Hundred Ninety Nine" => 299
  "Ch. XLIV."                       => 44
  "CIX"                             => 109
  "Prologue"                        => none
}
