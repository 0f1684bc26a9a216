fn reading(text: Str) -> Text {
  if written_in(text) is some(date) { "{date}" } else { "none" }
}

test reading {
  "Wed, Mar 3, 2004 at 10:32 AM"       => "2004-03-03"
  "Wednesday, March 03, 2004 10:32 PM" => "2004-03-03"
  "3rd Sept. 2004"                     => "2004-09-03"
  "Sun, 1 August 2004 23:00:00 -0500"  => "2004-08-01"
  "2004-03-04 10:32"                   => "2004-03-04"
  "10:32 AM 3/14/2004 -0500"           => "2004-03-14"
  "14.03.2004"                         => "2004-03-14"
  "4/4/2004"                           => "2004-04-04"
  "29 Feb 2004"                        => "2004-02-29"
  "29 Feb 2005"                        => "none"
  "3/4/2004"                           => "none"
  "3/14/04"                            => "none"
  "3 Mar 04"                           => "none"
  "13/14/2004"                         => "none"
  "Tuesday"                            => "none"
  "March 3"                            => "none"
  "3 March at 1930"                    => "none"
  "March 2004 at 3 PM"                 => "none"
  ""                                   => "none"
}
