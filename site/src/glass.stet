// A drawing of a glass of water. One that's marked is darker.
pub view Glass(is_marked: Bool = false) {
  <svg viewBox="0 0 60 72" aria-hidden="true" class.marked={is_marked}>
    <path
      class="water"
      d="M8.2 24 Q19 19 30 24 T51.8 24 L46.5 65 Q46 69 42 69 H18 Q14 69 13.5 65 Z"
    />
    <path class="rim" d="M5.5 3 H54.5 L46.5 65 Q46 69 42 69 H18 Q14 69 13.5 65 Z"/>
    <path class="shine" d="M17 33 L20 58"/>
  </svg>
}
