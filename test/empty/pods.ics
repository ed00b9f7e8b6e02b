BEGIN:VCALENDAR
VERSION:2.0
PRODID:-//Orchid Crossing Table//EN
END:VCALENDAR
