// The silhouettes as they were drawn: corners, written as x,y, that run clockwise. They're rounded
// off before they're used.

pub const horse_eye = "139,144"
pub const horse = """
  71,195 101,151 126,111 144,94 138,49 170,82 180,47 195,86 244,102 286,155 323,207 370,223
  424,213 470,213 501,230 538,195 593,193 632,244 645,326 600,294 573,255 529,270 528,312
  529,344 571,385 598,442 630,482 591,501 564,454 526,420 482,388 480,437 484,487 494,533
  444,536 449,486 430,432 413,388 363,396 319,388 304,437 291,487 291,536 240,531 257,482
  260,428 257,383 212,410 180,444 160,484 121,459 153,417 175,380 220,339 212,302 210,252
  192,202 156,217 118,237 81,232
  """

pub const goldfish_eye = "141,251"
pub const goldfish = """
  74,282 83,267 77,250 120,197 184,160 232,150 264,96 320,61 370,56 346,104 339,165 384,205
  413,232 456,173 520,128 590,117 573,179 531,240 493,277 534,317 570,378 582,440 515,424
  453,376 411,320 376,352 320,382 317,424 330,472 280,448 245,397 184,386 120,349 77,302
  """

pub const swan_eye = "144,89"
pub const swan = """
  54,144 100,113 118,69 167,49 216,72 236,131 233,205 238,264 271,294 315,267 344,202 407,148
  492,128 474,174 487,182 459,230 464,243 443,292 500,297 558,264 610,243 597,315 544,397
  459,459 344,477 238,466 169,417 149,344 164,271 179,200 175,144 159,125 133,144 100,151
  """

pub const rabbit_eye = "144,306"
pub const rabbit = """
  71,329 92,270 143,232 118,168 106,97 123,52 161,87 186,151 198,215 220,148 257,84 301,59
  306,114 281,183 252,240 289,277 361,245 445,250 512,294 538,344 580,333 618,353 620,402
  583,423 538,410 514,467 460,501 378,504 329,502 328,472 356,460 294,454 249,449 215,482
  190,512 131,507 138,475 171,445 178,405 126,395 81,370
  """

pub const elephant_eye = "230,210"
pub const elephant = """
  34,138 72,119 86,175 103,225 136,241 158,215 172,163 225,126 296,126 337,148 404,134 490,144
  550,189 574,232 621,258 650,320 636,347 612,303 574,287 561,353 578,421 602,504 519,516
  497,447 464,401 396,413 337,402 322,447 316,514 230,513 237,430 237,353 217,320 184,315
  129,320 72,289 45,220
  """

pub const giraffe_eye = "176,92"
pub const giraffe = """
  108,106 160,62 180,49 176,7 197,7 202,44 237,30 225,67 252,143 294,235 338,291 403,307 462,318
  496,338 538,353 575,408 558,430 529,395 501,383 504,437 538,501 568,588 533,598 504,522
  460,467 454,529 459,612 420,612 415,529 403,467 349,464 334,529 329,612 291,612 296,534
  291,464 252,521 220,596 185,583 217,507 245,433 240,370 223,277 202,185 186,128 160,138
  116,139
  """
