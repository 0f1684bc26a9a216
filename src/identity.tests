import ./samples { mail }

fn contradicts_ann(writer: Str, date: Str) -> Bool {
  letter = Message { ..mail("Ann", 10, ""), sender: "Ann Hale <ann@example.org>" }
  Identity.of_quotation(Label { writer, date }, letter).contradicts(Identity.of_message(letter))
}

test contradicts_ann {
  "", ""                               => false
  "Ann", "11 March 2004"               => false
  "Hale, Ann", "Tuesday"               => false
  "Annie [mailto:ANN@example.org]", "" => false
  "Ann", "10 March 2005"               => true
  "Bob Hale", ""                       => true
  "Ann Hale <niece@example.org>", ""   => true
}

test topic_of {
  "RE: Fwd: re:The Farm " => "the farm"
  "Recipe: soup"          => "recipe: soup"
}
