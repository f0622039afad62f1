test percent {
  0.0       => "0%"
  0.0000001 => "<1%"
  0.01      => "1%"
  0.126     => "13%"
  0.99      => "99%"
  0.9999999 => ">99%"
  1.0       => "100%"
}

// Ice with nothing to spare has held.
test closeness {
  -1 => :broken
  0  => :close
  2  => :close
  3  => :easy
}
