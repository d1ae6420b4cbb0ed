// Everything that's in the room. It knows nothing of the page or the GPU, so tests can run it.
import ./camera { Camera }
import ./chain { Chain }
import ./jar { Jar }

pub type World { pub readonly chain: Chain, pub readonly jar: Jar, pub camera: Camera }

pub fn World.new() -> World { World { chain: Chain.new(), jar: Jar {}, camera: Camera {} } }
