// A small picture of each person in town.
import ./town { Person }

pub view Portrait(person: Person) {
  <svg class="portrait" viewBox="0 0 64 64" aria-hidden="true">
    match person {
      :papa => <Papa/>
      :irene => <Irene/>
      :doctor => <Doctor/>
      :rui => <Rui/>
      :bia => <Bia/>
      :lobo => <Lobo/>
      :mama => <Headstone/>
    }
  </svg>
}

view Bust(wall: Literal, clothes: Literal, skin: Literal) {
  <rect width="64" height="64" fill={wall}/>
  <path d="M7,66 Q9,47 32,46 Q55,47 57,66" fill={clothes}/>
  <path d="M27,40 v8 q5,5 10,0 v-8" fill={skin}/>
  <ellipse cx="32" cy="30" rx="13" ry="15" fill={skin}/>
  <path d="M24,35 h0.1 M40,35 h0.1" stroke="#d9604540" stroke-width="5.5"/>
  <path d="M26.5,30 h0.1 M37.5,30 h0.1" stroke="#2a2622" stroke-width="2.6"/>
  <path d="M32,31 l-1.4,4 h2 M29,39 q3,2.2 6,0" stroke="#8c4a34" stroke-width="1.1"/>
}

view Papa() {
  <Bust wall="#e6a95c" clothes="#6b4a34" skin="#e3b08a"/>
  <path d="M19.5,24 v8 M44.5,24 v8 M24,26.5 h5 M35,26.5 h5" stroke="#f4f0e8" stroke-width="2.6"/>
  <path d="M23,40 q3,-7 9,-4.5 q6,-2.5 9,4.5 q-5,0 -9,-2 q-4,2 -9,2" fill="#f4f0e8"/>
  <path d="M16,23 Q15,11 33,11 Q49,11 49,23 Q32,19 16,23" fill="#4a4a52"/>
}

view Irene() {
  <Bust wall="#b8a2d6" clothes="#3c3550" skin="#efc4a2"/>
  <circle cx="32" cy="11" r="6.5" fill="#cfcbd2"/>
  <path d="M18,32 Q15,13 32,13 Q49,13 46,32 Q42,23 32,19 Q22,23 18,32" fill="#e2dfe4"/>
  <path d="M19,36 h0.1 M45,36 h0.1 M32,55 h0.1" stroke="#f2c14e" stroke-width="4"/>
}

view Doctor() {
  <Bust wall="#8fc1a9" clothes="#fbfaf5" skin="#c98f68"/>
  <path d="M16,41 Q12,12 32,12 Q52,12 48,41 H43 Q46,27 38,20 Q28,25 20,26 L21,41" fill="#2f2a2e"/>
  <g stroke="#2a2622" stroke-width="1.1">
    <circle cx="26.5" cy="30" r="4.3"/>
    <circle cx="37.5" cy="30" r="4.3"/>
    <path d="M24,48 q-1,11 8,11 t8,-11" stroke-width="1.6"/>
  </g>
}

view Rui() {
  <Bust wall="#8cc4de" clothes="#27406b" skin="#d9a074"/>
  <path d="M14,55 H50 M10,61 H54" stroke="#f4f0e8" stroke-width="2.2"/>
  <path d="M19.5,22 v7 M44.5,22 v7" stroke="#3a2820" stroke-width="3.4"/>
  <path d="M19,20 Q19,7 32,7 Q45,7 45,20" fill="#c2452d"/>
  <path d="M20,21 Q32,17 44,21" stroke="#9e3220" stroke-width="5.5"/>
}

view Bia() {
  <Bust wall="#f0a79b" clothes="#e9c45a" skin="#b97a52"/>
  <path d="M21,66 V52 H43 V66" fill="#fbfaf5"/>
  <path d="M18,26 h0.1 M16.5,32 h0.1 M46,26 h0.1 M47.5,32 h0.1" stroke="#34221c" stroke-width="8"/>
  <path d="M17,25 Q17,10 32,11 l5,-6 l2,5 l7,-1 l-4,5 Q47,18 47,25 Q32,16 17,25" fill="#fbfaf5"/>
}

view Lobo() {
  <Bust wall="#d8c778" clothes="#3f5a48" skin="#efc4a2"/>
  <path d="M23,35.5 q3,4 9,1 q6,3 9,-1 M35,26.5 l5,-1" stroke="#2a2622" stroke-width="1.8"/>
  <path d="M19,21 L16,11 Q32,5 48,11 L45,21" fill="#3f5a48"/>
  <path d="M18,20 H46 Q32,29 18,20" fill="#22302a"/>
  <circle cx="32" cy="14.5" r="2.6" fill="#f2c14e"/>
  <path d="M25,49 l14,7 v-7 l-14,7" fill="#c2452d"/>
}

view Headstone() {
  <rect width="64" height="64" fill="#cfe3ec"/>
  <rect y="34" width="64" height="30" fill="#6fa9b8"/>
  <path d="M20,52 V25 a11,11 0 0 1 22,0 V52" fill="#8f8c92"/>
  <path d="M31,22 v10 M27.5,25.5 h7 M26,38 h10" stroke="#e9e6e0" stroke-width="1.5"/>
  <path d="M0,46 Q32,42 64,56 V64 H0" fill="#6f9160"/>
  <path d="M42,49 h0.1 M47,52 h0.1 M39,54 h0.1 M17,50 h0.1" stroke="#f6d24a" stroke-width="4.5"/>
}
