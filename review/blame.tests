test first_to_blame {
  :steam, [238, 238]           => 1
  :steam, [39, 30]             => 1
  :steam, [40, 30]             => 0
  :steam, [36, 46, 50, 40, 19] => 2
  :steam, [42, 36, 30]         => 1
  :steam, [25, 24]             => 0
  :steam, [24, 24]             => none
  :steam, [-80, 30]            => 1
  :water, [15, 12]             => 1
  :water, [16, 12]             => 0
  :water, [11, 10, 9]          => 1
  :water, [9]                  => none
}
