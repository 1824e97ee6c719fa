test split_at_commas {
  "1,200"      => ["1,200"]
  ",1,,200,"   => ["1,200"]
  "4,5"        => ["4", "5"]
  "1,200,30"   => ["1", "200", "30"]
  "1,200-bean" => ["1", "200-bean"]
  "two,500"    => ["two", "500"]
  ","          => []
}

test continues {
  "2", "500"     => true
  "1,200", "300" => true
  "2", "50"      => false
  "1", "200,300" => false
  "two", "500"   => false
  "", "500"      => false
}

test value {
  "ten"                     => 10
  "1,200"                   => 1200
  "007"                     => 7
  "+7"                      => none
  "99999999999999999999999" => none
}
