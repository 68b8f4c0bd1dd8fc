# A small subway of three lines. README.md explains each row.
network "Riverton Metro"
buses every 5:00 turn 3:00

line Red every 4:00 trains 17
  station Airport spares 2
    crossover turn 5:00 berths 2
  tunnel run 4:00 bus 9:00 power R1
  station "Cargo Village"
  tunnel run 2:30 bus 5:00 power R1
  station Fairground
    crossover turn 4:30 side before
  tunnel run 2:00 bus 5:00 power R2
  station "St Anne's"
  tunnel run 1:30 bus 4:00 power R2
  station Central
    crossover turn 4:00
  tunnel run 1:30 bus 6:00 power Downtown
  station "Old Town" bus-stop no
  tunnel run 2:00 bus 6:00 power Downtown
  station Riverside
    crossover turn 5:00 side after
  tunnel run 3:00 bus 7:00 power R3
  station University
    crossover turn 4:00 from after
  tunnel run 2:30 bus 5:00 power R4
  station Hospital
  tunnel run 3:00 bus 6:00 power R4
  station Hilltop spares 1
    crossover turn 4:00

line Blue every 5:00 trains 10
  station Harbor
    crossover turn 4:00
  tunnel run 3:00 bus 6:00 power B1
  station "Fish Market"
  tunnel run 2:30 bus 6:00 power B1
  station Museum
    crossover turn 6:00
  tunnel run 2:00 bus 5:00 power Downtown
  station Central
  tunnel run 2:00 bus 5:00 power Downtown
  station "City Hall"
    crossover turn 4:00 side after
  tunnel run 3:00 bus 7:00 power B2
  station Stadium
    crossover turn 3:30
  tunnel run 3:30 bus 8:00 power B3
  station Lakeside spares 2
    crossover turn 4:00

line Green every 6:00 trains 4
  station University
    crossover turn 3:00
  tunnel run 3:00 bus 6:00 power G1
  station "Botanic Garden"
  tunnel run 3:00 bus 6:00 power G1
  station Zoo
    crossover turn 3:00
