test parse_price {
  "19.99"               => 1999
  "5"                   => 500
  "0.5"                 => 50
  "0"                   => 0
  "9999999999999999.99" => 999_999_999_999_999_999
  "10000000000000000"   => none
  "1.999"               => none
  "-1"                  => none
  ""                    => none
}
