cycle: Advent 2025 begins Year A
meets: 1st, 3rd and 5th

# In the order of the church's year. Each lasts until one below it begins.
season Advent: 4th Sunday before 25 December
season Christmas: Sunday on or after 25 December; week 1 is Sunday after 25 December
season Epiphany: Sunday after 6 January
season Sunday before Lent: 7th Sunday before Easter
season Lent: 6th Sunday before Easter
season Easter: Easter
season Pentecost: 7th Sunday after Easter
season Trinity Sunday: 8th Sunday after Easter
season Ordinary Time: 9th Sunday after Easter; week 34 is Sunday before Advent

occasion Christmas Day: 25 December
occasion Covenant Service: 1st Sunday in January
occasion Chapel Anniversary: 3rd Sunday in June
occasion Harvest: last Sunday in September; or the next service
occasion Remembrance Sunday: Sunday nearest 11 November
