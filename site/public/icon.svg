<svg xmlns="http://www.w3.org/2000/svg" viewBox="0 0 32 32">
  <rect width="32" height="32" rx="7" fill="#0a2f4a"/>
  <circle cx="10" cy="21" r="6.5" fill="#ff7a2e"/>
  <circle cx="20" cy="13" r="4" fill="#a9bc62"/>
  <circle cx="27" cy="8" r="2" fill="#74ded0"/>
</svg>
