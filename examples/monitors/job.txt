# A pair of two-way monitors. The measurements in this folder are simulated.
amplifier 4 ohm
flatten 80 to 18000 Hz

driver woofer  woofer.frd  woofer.zma
driver tweeter tweeter.frd tweeter.zma
protect tweeter by 20 dB up to 850 Hz
unprotected woofer

layout first-order
  coil       L1       amp  w
  connect    woofer   w    ground
  capacitor  C1       amp  t
  connect    tweeter  t    ground

layout second-order
  coil       L1       amp  w
  capacitor  C1       w    ground
  connect    woofer   w    ground
  resistor   R1       amp  pad
  capacitor  C2       pad  t
  coil       L2       t    ground
  connect    tweeter  t    ground

layout third-order
  coil       L1       amp     w
  capacitor  C1       w       damp
  resistor   R1       damp    ground
  connect    woofer   w       ground
  resistor   R2       amp     pad
  capacitor  C2       pad     middle
  coil       L2       middle  ground
  capacitor  C3       middle  t
  resistor   R3       t       ground
  connect    tweeter  t       ground
