# Will I Make My Connection

A timetable drill for station staff, in the terminal.
