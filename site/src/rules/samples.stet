import ./beats { ticks_per_beat }
import ./closing { Closing }
import ./raga { Raga }
import ./sheet { Sheet }
import ./tala { Place, Tala }

// This is the first thing that anyone sees, so it uses most of the notation.
pub const morning = Sheet {
  title: "Morning on the Marina",
  raga: Raga { melakarta: 29, omitted: [:ma, :da] },
  notation: """
    # Pallavi
    ga ; ri  sa , ni. ,  pa. , ni. sa  ri , ; |
    > kā-lai o-li va-ru-gu-dē
    ga , pa ,  ni , pa , |
    > ka-dal a-lai
    ga (pa ga) ri ,  sa , , , ||
    > pā- _ _ du-dē

    # Chittaswaram
    sarigapa  ni , pa ga  pa ni sa' ,  ri' , ; |
    ga' ri' sa' ni  pa , ni , |
    (sa' ni pa ga) ri ,  ga , pa , ||
    nadai 3
    ga pa ni  sa' , ni  ri' sa' ni  pa , , |
    ri ga pa  ni , pa | ga pa ni  sa' , ri' ||
    nadai 4
    ga' , ri' ,  sa' , , ,
    """,
  closing: Closing {
    phrase: "sa' ni pa ga ri",
    lyrics: "ta di gi na tom",
    gap: "ga , ,",
    finish: "sa , , ,",
  },
}

// These are the opening lines of a traditional beginners' song.
const vara_veena = Sheet {
  title: "Vara Veena",
  raga: Raga { melakarta: 28, omitted: [:ma, :ni] },
  tala: Tala { angas: [2, 4] },
  home: 55,
  tempo: 120,
  notation: """
    # Geetham
    nadai 1
    ga ga | pa , pa , || da pa | sa' , sa' , ||
    > va-ra vī-nā mru-du pā-ni
    ri' sa' | da da pa , || da pa | ga ga ri , ||
    > va-na-ru-ha lō-cha-na rā- _ ni
    """,
}

// The closing here misses on purpose, and is aimed half a beat into the cycle.
pub const closing_to_mend = Sheet {
  title: "A closing to mend",
  raga: Raga { melakarta: 22 },
  tala: Tala { angas: [3, 2, 2], is_chapu: true },
  home: 62,
  tempo: 132,
  notation: """
    # Swaram
    nadai 2
    ri , ga , ma , | pa , , da | ni da pa ma ||
    pa da ni , sa' , | (ri' sa' ni da) pa ma | ga , ri , ||
    ni. da. ni. sa ri ,
    """,
  closing: Closing {
    phrase: "ni da pa ma ga",
    gap: "ri ,",
    finish: "ri , , , ,",
    nadai: 2,
    target: Place { offset: ticks_per_beat / 2 },
    entry: :after_music,
  },
}

// Each section ends with a closing line, and the next enters on its landing.
pub const three_sections = Sheet {
  title: "Three sections, three closings",
  raga: Raga { melakarta: 28, omitted: [:ma, :ni] },
  tempo: 80,
  notation: """
    # Pallavi
    g , p ,  d , s' ,  d p g r  g , , , |
    p g r s  r , g , | p , d p  g , , , ||
    g p d s'  d p g r  s r g p  ,
    closing: s' d p g r  gap: g ,
    > ta di gi na tom

    # Anupallavi
    s , , ,  p , d ,  s' , r' ,  g' , , , |
    r' s' d p  d , s' , | d p g p  d , , , ||
    s' , d ,  p , g p  d , s' ,
    closing: nadai 3 g' r' s' d p  begin: now
    > ta di gi na tom

    # Charanam
    g , g ,  p g r s  r , g ,  p , , , |
    d p g r  g , p , | d , s' ,  d , p , ||
    g p d ,  p , g ,  r g p ,
    closing: d , p g r  gap: g ;  land: 1+1/2
    > tām ta ki ta
    s ,  , , , ,
    """,
}

pub const all: List<Sheet> = [morning, vara_veena, closing_to_mend, three_sections]
