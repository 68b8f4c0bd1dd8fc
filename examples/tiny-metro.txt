network "Tiny Metro" display 160
buses every 5:00 turn 3:00

line Red every 4:00 trains 8 single-track 12:00 margin 1:00
  station Airport spares 1
    crossover turn 4:00
  tunnel run 4:00 bus 9:00 power R1
  station "St Anne's"
    crossover turn 4:30
  tunnel run 2:00 bus 5:00 power R2
  station "Old Town" bus-stop no
  tunnel run 3:00 bus 6:00 power R2
  station Hilltop
    crossover turn 4:00
