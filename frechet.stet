// Measures how closely two paths follow each other.
//
// Picture a person on one path and a dog on the other, and neither may back up. The shortest leash
// that works is the Fréchet distance.

pub module
