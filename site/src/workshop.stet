// The puddles that are laid out in this tab's workshop.
import ./parking

pub var layout = parking.layout_left()
