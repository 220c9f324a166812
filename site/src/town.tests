fn out_in(hour: Hour) -> List<Person> { Person.all.filter(it => not it.is_in(hour)) }

test out_in {
  :morning   => [:irene, :rui]
  :afternoon => [:papa, :lobo]
  :evening   => [:doctor, :bia]
}
