// The drawing that's on the wall.
import ./pipes/fountain { Fountain }
import ./pipes/lettering

pub var drawing = lettering.write("Splash") catch _ { panic("these letters all exist") }
pub live fountain = Fountain(@drawing)
