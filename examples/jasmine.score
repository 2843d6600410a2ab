# Mo Li Hua (Jasmine Flower), traditional
tempo 76
meter 4/4

erhu: mf B4:1 B4:1/2 ~ D5 E5 ~ G5 G5 ~ E5 | D5:1 D5:1/2 ~ E5 ~ D5:2 |
ruan: mp G2:2 D3                          | G2 D3                   |

dizi: mf B5:1 B5:1/2 D6 E6 G6 G6 E6  | D6:1 D6:1/2 ~ E6 ~ D6:2   |
pipa: mp G3:1/2 D4 G4 D4 E4 G4 B4 G4 | D4 G4 A4 ~ B4 p D5:1/6*12 |
ruan: G2:2 E3                        | G2 D3                     |

erhu: f D5:1 D5 D5 B4:1/2 ~ D5 | E5:1 E5 ~ D5:2  | mf B4:1 A4:1/2 ~ B4 D5:1 B4:1/2 ~ A4 | G4:1 G4:1/2 ~ A4 ~ G4:2   |
pipa: mp r:1 G3+D4 r G3+D4     | r G3+E4 r A3+D4 | r G3+D4 r A3+D4                      | p G4:1/6*18 mp G3+D4+G4:1 |
ruan: G2:2 B2                  | E3 D3           | G2 D3                                | E3 G2                     |

erhu: B4:1/2 ~ A4 G4 ~ B4 A4:3/2 B4:1/2 | D5:1 E5:1/2 ~ G5 ~ D5:2 | A4:1 B4:1/2 ~ D5 A4 ~ B4 G4 ~ E4 |
dizi: mp D6:2 E6                        | B5 A5                   | r:4                              |
ruan: G2:2 A2                           | B2 D3                   | A2 E3                            |

tempo 66
erhu: D4:2 E4:1 ~ G4 | A4:3/2 B4:1/2 G4 ~ A4 G4 ~ E4 ~ | D4:4                      |
pipa: r:1 A3+D4 r:2  | A3+E4:2 G3+E4                   | p D5:1/6*12 mp D3+A3+D4:2 |
ruan: D3:2 E3        | A2 E3                           | D2+A2:4                   |
