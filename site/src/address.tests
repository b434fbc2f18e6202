test read_fresh {
  "1-1"                    => some(:fresh(:one_equation, 1))
  "3-417"                  => some(:fresh(:two_equations, 417))
  "4-999"                  => some(:fresh(:all_together, 999))
  "0-1"                    => none
  "5-1"                    => none
  "1-0"                    => none
  "1-1000"                 => none
  "3"                      => none
  "x"                      => none
  "1-"                     => none
  "-1-1"                   => none
  "1--1"                   => none
  "1-1-1"                  => none
  "1-1.5"                  => none
  "1-99999999999999999999" => none
}
