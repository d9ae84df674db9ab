// A finch in profile, with its species' color and the beak for its food.
import ../paint/colors { species_hue }
import ../rules/food { Food }

table beak(food: Food) -> Literal {
  :seeds   => "M71 19 Q88 22 95 37 Q86 47 71 47 Q77 33 71 19Z"
  :cactus  => "M74 25 Q90 28 107 39 Q90 41 75 41 Q78 33 74 25Z"
  :insects => "M76 30 L97 34.5 L76 37 Q78 33 76 30Z"
  :fruit   => "M72 21 Q95 21 92 47 Q89 40 86 39 Q84 47 72 46 Q77 33 72 21Z"
  :nectar  => "M75 28 Q103 27 108 60 Q98 38 76 37 Q78 33 75 28Z"
}

// With `is_small`, it shows just the head.
pub view Portrait(species: Size, food: Food, is_small: Bool = false) {
  <svg
    class="portrait"
    viewBox={if is_small { "38 10 72 52" } else { "0 4 112 100" }}
    aria-hidden="true"
  >
    if not is_small {
      <path
        d="M14 99 Q55 91 100 96"
        fill="none"
        stroke="#8a6a48"
        stroke-width="4"
        stroke-linecap="round"
      />
      <path
        d="M48 80 L50 94 M58 79 L61 94"
        stroke="#c9a071"
        stroke-width="2.5"
        stroke-linecap="round"
      />
      <path d="M28 62 L1 80 L8 88 L38 76Z" fill="hsl({species_hue(species)} 50% 36%)"/>
      <path
        d="M43 33 Q36 48 22 68 Q36 86 56 83 Q80 76 77 42Z"
        fill="hsl({species_hue(species)} 62% 56%)"
      />
      <path
        d="M76 48 Q79 76 56 83 Q44 85 35 80 Q62 72 76 48Z"
        fill="hsl({species_hue(species)} 80% 84%)"
      />
      <path d="M56 48 Q40 42 18 74 Q58 76 56 48Z" fill="hsl({species_hue(species)} 50% 40%)"/>
    }
    <circle cx="60" cy="34" r="19" fill="hsl({species_hue(species)} 62% 56%)"/>
    <path class="beak" d={beak(food)}/>
    <circle cx="65" cy="29" r="3.4" fill="#14181c"/>
    <circle cx="66" cy="28" r="1.1" fill="white"/>
  </svg>
}
