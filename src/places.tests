test terminal_in {
  "41 (drips) R 40 41 40 34816 41 4194304"   => Device { major: 136, minor: 0 }
  "41 (drips) R 40 41 40 1025 41 4194304"    => Device { major: 4, minor: 1 }
  "41 (drips) R 40 41 40 1083436 41 4194304" => Device { major: 136, minor: 300 }
  "41 (drips) R 40 41 40 -2147448832 41 4194304" => Device { major: 136, minor: 524_288 }
  "41 (drips (1) a b) R 40 41 40 34819 41 419430" => Device { major: 136, minor: 3 }
  "41 (drips) R 40"                          => none
  ""                                         => none
}
