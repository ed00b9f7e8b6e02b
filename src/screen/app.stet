// The state of the screen: which page is open, and what's selected on it.
import time { Date }
import ../collection { Collection }
import ../studbook { Studbook }

pub data App { book: Studbook, today: Date, plant_row: Size = 0 }

pub fn App.collection(self) -> read Collection { @book.collection.value }
