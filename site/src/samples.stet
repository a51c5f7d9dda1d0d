// Word lists that a host can start from. Each has plenty of short words, which make a line fit.

pub table Sample | label: Str {
  print_shop     | "Print shop"
  harbor         | "Harbor"
  night_garden   | "Night garden"
}

pub fn Sample.text(self) -> Text {
  themed = match self {
    :print_shop => print_shop
    :harbor => harbor
    :night_garden => night_garden
  }

  "{themed} {small_words}".replace("\n", " ")
}

const small_words = """
  a an and are as at by for from in into is like my no of on or our over the then to under we with
  yet you
  """

const print_shop = """
  apprentice ampersand ballad black blot bold book borrowed brass broadside candle chapter comma
  crooked daily devil dizzy dream dusty edition fable fox fresh galley ghost gossip heavy hums ink
  italic jumbled justify lamp lead letter ligature lost margin midnight mistake morning news old
  page pamphlet paper poem press prints proof quarto quick quiet quill rumor secret sells sings
  smudge spills story thumb tiny truth type vellum verse waits wet whisper wild word writes zigzag
  """

const harbor = """
  adrift anchor barnacle beacon bell blue boat breeze calls captain cargo cold compass crab dawn
  deep drifts ferry fish fog gale gray gull harbor haze home horizon island jellyfish jetty keel
  kelp lantern lighthouse lonely map mast mermaid moon net north oyster pearl quay rain rope rusty
  sail sailor salt sea shipwreck silver sinks sleeps squall squid starboard storm swims tide
  treasure voyage wanders wave whale wind wreck yawns
  """

const night_garden = """
  acorn asleep azalea badger beetle bloom blossom bramble climbs clover cobweb creeps cricket damp
  dances dark dew dusk fern firefly foxglove frog gate glows green grows hazel hedgehog hidden
  honey hush ivy jasmine juniper lavender leaf lilac meadow mist moonlight moss moth mushroom
  nightingale oak orchard owl pale petal plum pond quince quivers root rose seed shadow sighs slow
  snail soft star sweet tangled thistle thorn twilight velvet violet wakes willow
  """
