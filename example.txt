# An example team. README.md explains each kind of line.

meeting 60 minutes

place San Francisco
  clock America/Los_Angeles
  holiday Jul 4

place São Paulo
  clock UTC-3

place London
  clock Europe/London
  holiday Dec 25
  holiday Dec 26

place Lagos
  clock Africa/Lagos
  holiday Oct 1

place Bengaluru
  clock UTC+5:30
  holiday Jan 26

place Sydney
  clock UTC+10 summer UTC+11 from first Sun Oct 02:00 to first Sun Apr 03:00
  holiday Jan 26

person Maya
  in San Francisco
  work Mon-Fri 09:00-17:00
  sleep 23:00-06:30

person João
  in São Paulo
  work Mon-Fri 09:00-12:00
  work Mon-Fri 13:00-18:00
  sleep 23:30-07:00

person Oliver
  in London
  work Mon-Thu 08:30-17:00
  sleep 23:00-07:00
  holiday 2027-02-15 to 2027-02-26

person Amara
  in Lagos
  work Mon-Fri 08:00-16:30
  sleep 22:30-06:00

person Priya
  in Bengaluru
  work Mon-Fri 10:00-18:30
  sleep 23:30-07:00

person Lachlan
  in Sydney
  work Mon-Fri 08:00-16:00
  sleep 22:30-06:00
