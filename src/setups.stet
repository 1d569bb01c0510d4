// What's known about the rig and the key while a log is measured.
import ./flexes { Flex }
import ./travels { Travel }

// Without the key's `travel`, its bottom is guessed from the force.
pub data Setup { noise: Size = 0, travel: Travel? = none, flex: Flex = 0 }
