<svg xmlns="http://www.w3.org/2000/svg" viewBox="50 -10 620 620">
  <path fill="#f7a928" stroke="#c96a0e" stroke-width="20" stroke-linejoin="round" d="M71,195 101,151 126,111 144,94 138,49 170,82 180,47 195,86 244,102 286,155 323,207 370,223 424,213 470,213 501,230 538,195 593,193 632,244 645,326 600,294 573,255 529,270 528,312 529,344 571,385 598,442 630,482 591,501 564,454 526,420 482,388 480,437 484,487 494,533 444,536 449,486 430,432 413,388 363,396 319,388 304,437 291,487 291,536 240,531 257,482 260,428 257,383 212,410 180,444 160,484 121,459 153,417 175,380 220,339 212,302 210,252 192,202 156,217 118,237 81,232Z"/>
</svg>
