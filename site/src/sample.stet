// What the notepad holds on a first visit.

pub const sample_rules = """
  Apia is UTC+13
  Apia works Mon-Fri 8:00-16:30
  Apia closes 1 Jan to 2 Jan (New Year), 1 Jun (Independence Day)
  Auckland is UTC+12
  Auckland is UTC+13 from last Sun of Sep 2:00 to first Sun of Apr 3:00
  Auckland works Mon-Fri 9:00-17:00
  Auckland closes 6 Feb (Waitangi Day), Good Friday, Easter Monday
  Honolulu is UTC-10
  Honolulu works Mon-Fri 8:00-17:00
  Honolulu closes third Mon of Jan (MLK Day), 26 Mar (Kūhiō Day)
  Seattle is UTC-8
  Seattle is UTC-7 from second Sun of Mar 2:00 to first Sun of Nov 2:00
  Seattle works Mon-Fri 9:00-17:00
  Seattle closes fourth Thu of Nov (Thanksgiving), 25 Dec (Christmas)
  """

pub const sample_questions = """
  two working days after Friday noon in Honolulu
  that in Apia
  next shared hour with Auckland
  Monday 9am to Honolulu
  shared hours with Seattle next week
  3 working days before Easter in Auckland
  first Sunday of April 2:30 in Auckland
  second Sunday of March 2:30 in Seattle

  """
