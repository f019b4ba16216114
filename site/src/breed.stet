// Breeds of silkworm differ here only in the color of their silk.
import shading { Rgb, rgb }

pub table Breed | label: Str {
  golden        | "Golden"
  white         | "White"
  green         | "Leaf green"
  rose          | "Rose"
}

// Silk is `pale` where it's thin, and `deep` where the light has come through many layers.
pub data Tint { pale: Rgb, deep: Rgb }

pub table tint_of(breed: Breed) -> Tint {
  :golden => Tint { pale: rgb(1, 0.9, 0.66), deep: rgb(1, 0.46, 0.05) }
  :white  => Tint { pale: rgb(0.95, 0.95, 0.95), deep: rgb(0.8, 0.75, 0.66) }
  :green  => Tint { pale: rgb(0.88, 0.98, 0.68), deep: rgb(0.55, 0.72, 0.2) }
  :rose   => Tint { pale: rgb(1, 0.84, 0.8), deep: rgb(1, 0.4, 0.36) }
}
