// Everything that's on the stage.
import ./forces { Skin }
import ./liquid { Liquid }
import ./magnets { Magnets }

pub data Scene { liquid: Liquid = Liquid(), magnets: Magnets = Magnets(), skin: Skin = :slick }

pub fn Scene.step(edit self) { @liquid.step(@magnets, @skin) }
