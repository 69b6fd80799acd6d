// The seat whose own season is open.
import ./source

// It's kept by name, since another tab may change the rows meanwhile.
var name: Text? = none

pub live seat = source.lounge.seats.find_where(it => @name == it.name)

pub fn open(position: Size) { @name = source.lounge.seats[position].name }

pub fn close() { @name = none }
