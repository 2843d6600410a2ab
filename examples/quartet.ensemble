# The stand-in instruments. `orchestra` has to be on the PATH.
rate 44100

instrument erhu
  command orchestra synth erhu

instrument dizi
  command orchestra synth dizi
  gain 50

instrument pipa
  command orchestra synth pipa
  ring 0.8s

instrument ruan
  command orchestra synth ruan
  ring 1.2s
  copies 4
  gain 80
