<svg xmlns="http://www.w3.org/2000/svg" viewBox="0 -30 452 452">
  <polygon fill="#f0654a" points="113,196 226,0 339,196 211,308"/>
  <polygon fill="#f6b73c" points="0,392 113,196 211,308 115,392"/>
  <polygon fill="#58aee8" points="243,280 339,196 452,392 341,392"/>
  <polygon fill="#62c795" points="115,392 243,280 341,392"/>
</svg>
