<svg xmlns="http://www.w3.org/2000/svg" viewBox="0 0 32 32">
  <rect width="32" height="32" rx="7" fill="#0d1020"/>
  <rect x="3" y="10" width="8" height="12" rx="2" fill="#45d6b0"/>
  <rect x="12" y="10" width="8" height="12" rx="2" fill="#ffb03a"/>
  <rect x="21" y="10" width="8" height="12" rx="2" fill="#45d6b0"/>
</svg>
