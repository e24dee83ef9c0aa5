rider Anneke
  home 71
  work 41

rider Bram
  home 30
  stop-to-work 12 Oostzaan  # the school
  stop 37
  work 05
