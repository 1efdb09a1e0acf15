<svg xmlns="http://www.w3.org/2000/svg" viewBox="0 0 1500 800" preserveAspectRatio="none"
  stroke="#33304a" stroke-width=".9" stroke-linejoin="round" stroke-linecap="round">
  <title>A harbor town at sunset</title>
  <defs>
    <linearGradient id="sky" x2="0" y2="1">
      <stop stop-color="#7fb0c9"/><stop offset=".55" stop-color="#f4dcc0"/><stop offset="1" stop-color="#f7b787"/>
    </linearGradient>
    <linearGradient id="sea" x2="0" y2="1">
      <stop stop-color="#9fcfc8"/><stop offset="1" stop-color="#3b7f98"/>
    </linearGradient>
    <linearGradient id="beam">
      <stop stop-color="#fff6c9" stop-opacity=".9"/><stop offset="1" stop-color="#fff6c9" stop-opacity="0"/>
    </linearGradient>
    <path id="window" d="M0 0h7v9h-7zM3.5 0v9M0 4.5h7" fill="#ffe79a" stroke-width=".5"/>
    <g id="cottage">
      <path d="M0 14v-44h44v44zM31-40v-11h6v11"/>
      <path d="M-3-30l8-14h34l8 14z" fill="#c4624d"/>
      <path d="M1-34.5h42M4-39h36" stroke-width=".35"/>
      <use href="#window" x="5" y="-23"/><use href="#window" x="32" y="-23"/>
      <path d="M18 0v-13a4 4 0 0 1 8 0v13z" fill="#51708c"/>
    </g>
    <g id="townhouse">
      <path d="M0 14v-62h32v62z"/>
      <path d="M-3-48l19-15 19 15z" fill="#6a6585"/>
      <use href="#window" x="5" y="-42"/><use href="#window" x="20" y="-42"/>
      <use href="#window" x="5" y="-27"/><use href="#window" x="20" y="-27"/>
      <path d="M12 0v-12h8v12z" fill="#9a4f45"/>
    </g>
    <g id="gabled">
      <path d="M0 14v-54h5v-7h5v-7h5v-6h6v6h5v7h5v7h5v54z"/>
      <circle cx="18" cy="-45" r="3" fill="#ffe79a"/>
      <use href="#window" x="6" y="-34"/><use href="#window" x="23" y="-34"/>
      <path d="M5-2v-11h26v11z" fill="#ffe79a"/><path d="M2-12l3-7h26l3 7z" fill="#4f9486"/>
    </g>
    <g id="tree">
      <path d="M0 6v-20" stroke-width="2"/>
      <path d="M-9-10a8 8 0 0 1-2-14a11 11 0 0 1 22 0a8 8 0 0 1-2 14z" fill="#6fa36f"/>
    </g>
    <path id="cypress" d="M0 4c-10-4-7-30 0-48c7 18 10 44 0 48z" fill="#457d64"/>
    <path id="cloud" d="M0 0a14 14 0 0 1 16-18a22 22 0 0 1 40-10a18 18 0 0 1 30 10a12 12 0 0 1 14 18z" fill="#fff8ec" stroke-opacity=".3" stroke-width=".6"/>
    <path id="wave" d="M0 0q7 6 14 0q7 6 14 0q7 6 14 0" fill="none" stroke="#eef9f2" stroke-opacity=".7" stroke-width="1.3"/>
    <path id="gull" d="M-9-1q5-5 9 2q4-7 9-2" fill="none"/>
    <g id="dinghy">
      <path d="M-16 0h34l-7 7h-22z" fill="#c9574b"/>
      <path d="M0 0v-38q14 16 16 34h-16M-2-32l-13 28h13z" fill="#fff8ec"/>
    </g>
    <g id="carriage">
      <path d="M-4-6h4M0-4v-15q28-5 56 0v15z"/>
      <path d="M5-16h8v6h-8zM18-16h8v6h-8zM30-16h8v6h-8zM43-16h8v6h-8z" fill="#ffe79a" stroke-width=".5"/>
      <path d="M8-3h0M15-3h0M41-3h0M48-3h0" stroke-width="6"/>
    </g>
  </defs>

  <!-- The sky and the far shore -->
  <path d="M0 0h1500v480H0z" fill="url(#sky)" stroke="none"/>
  <circle cx="470" cy="290" r="92" fill="#fff1c4" opacity=".4" stroke="none"/>
  <circle cx="470" cy="290" r="58" fill="#fff1c4" stroke="none"/>
  <use href="#cloud" transform="translate(50 120) scale(1.4)"/>
  <use href="#cloud" transform="translate(300 70) scale(0.9)"/>
  <use href="#cloud" transform="translate(560 190) scale(0.8)"/>
  <use href="#cloud" transform="translate(790 150) scale(1.1)"/>
  <use href="#cloud" transform="translate(1010 80) scale(1.3)"/>
  <use href="#cloud" transform="translate(1340 130) scale(1.1)"/>
  <use href="#cloud" transform="translate(230 220) scale(0.6)"/>
  <path d="M0 480v-70l110-40 90 30 130-70 90 30 100-40 120-62 80 52 110-84 110 70 120-96 130 70 140-50 170 60v200z" fill="#b4a6c4" stroke-opacity=".35"/>
  <path d="M798 250l32-24 38 24-22-3-12 10-12-10zM1022 230l38-30 48 26-28-2-16 14-16-13z" fill="#fff8ec" stroke="none"/>
  <path d="M270 480q70-96 150-88q130-48 260-26t300-30l60 20v124z" fill="#8fa9a8" stroke-opacity=".45"/>

  <!-- The balloon -->
  <g transform="translate(700 112)">
    <path d="M-10 52C-24 34-42 20-42-4a42 42 0 0 1 84 0C42 20 24 34 10 52z" fill="#d95d4e"/>
    <path d="M-6 52C-36 6-32-46 0-46S36 6 6 52z" fill="#fff3da"/>
    <path d="M-2 52C-13 6-12-46 0-46S13 6 2 52z" fill="#3f8c99"/>
    <path d="M-10 52l2 16M10 52l-2 16M4 66l9-6" stroke-width=".5"/>
    <circle cx="-3" cy="65" r="2.2" fill="#f2c6a0" stroke-width=".4"/><circle cx="3" cy="64.5" r="2.2" fill="#a8704e" stroke-width=".4"/>
    <path d="M-9 68h18l-2 11h-14zM-8 72h16M-7 76h14" fill="#c79558" stroke-width=".6"/>
  </g>

  <!-- The viaduct and its train -->
  <path d="M386 478v-80h590v80zM398 478v-52a17 17 0 0 1 34 0v52zM444 478v-52a17 17 0 0 1 34 0v52zM490 478v-52a17 17 0 0 1 34 0v52zM536 478v-52a17 17 0 0 1 34 0v52zM582 478v-52a17 17 0 0 1 34 0v52zM628 478v-52a17 17 0 0 1 34 0v52zM674 478v-52a17 17 0 0 1 34 0v52zM720 478v-52a17 17 0 0 1 34 0v52zM766 478v-52a17 17 0 0 1 34 0v52zM812 478v-52a17 17 0 0 1 34 0v52zM858 478v-52a17 17 0 0 1 34 0v52zM904 478v-52a17 17 0 0 1 34 0v52zM950 478v-52a17 17 0 0 1 34 0v52z" fill="#e6cba6" fill-rule="evenodd"/>
  <path d="M380 393h600v6H380z" fill="#cfae88"/>
  <path d="M280 480q30-70 84-92q24-6 28 10l4 82z" fill="#7fa57c"/>
  <use href="#cypress" transform="translate(330 420) scale(0.7)"/>
  <use href="#cypress" transform="translate(346 405) scale(0.8)"/>
  <use href="#cypress" transform="translate(312 452) scale(0.7)"/>
  <use href="#cypress" transform="translate(370 440) scale(0.8)"/>
  <g transform="translate(420 393)">
    <path d="M0-2l7-6v-10h4l-2-10h9l-2 10h22v-8h20v22H7z" fill="#3d5668"/>
    <path d="M43-22h10v7H43z" fill="#ffe79a"/>
    <g fill="#d95d4e"><circle cx="15" cy="-3.5" r="3.5"/><circle cx="30" cy="-6" r="6"/><circle cx="45" cy="-6" r="6"/></g>
    <use href="#carriage" x="62" fill="#c9574b"/>
    <use href="#carriage" x="122" fill="#e7b04f"/>
    <use href="#carriage" x="182" fill="#c9574b"/>
    <use href="#carriage" x="242" fill="#5f9c8f"/>
    <use href="#carriage" x="302" fill="#c9574b"/>
    <use href="#carriage" x="362" fill="#e7b04f"/>
    <use href="#carriage" x="422" fill="#c9574b"/>
  </g>
  <use href="#cloud" transform="translate(430 360) scale(0.16)"/>
  <use href="#cloud" transform="translate(450 350) scale(0.26)"/>
  <use href="#cloud" transform="translate(484 340) scale(0.38)"/>

  <!-- The sea -->
  <path d="M0 478h1500v322H0z" fill="url(#sea)"/>
  <path d="M420 488h100M440 498h70M410 510h60M485 510h40M445 524h56M460 540h30" stroke="#fff1c4" stroke-width="2.5"/>
  <use href="#wave" transform="translate(30 499) scale(0.5)"/>
  <use href="#wave" transform="translate(178 502) scale(0.5)"/>
  <use href="#wave" transform="translate(391 494) scale(0.5)"/>
  <use href="#wave" transform="translate(506 492) scale(0.5)"/>
  <use href="#wave" transform="translate(662 502) scale(0.5)"/>
  <use href="#wave" transform="translate(70 544) scale(0.6)"/>
  <use href="#wave" transform="translate(172 542) scale(0.6)"/>
  <use href="#wave" transform="translate(396 552) scale(0.6)"/>
  <use href="#wave" transform="translate(541 543) scale(0.6)"/>
  <use href="#wave" transform="translate(682 538) scale(0.6)"/>
  <use href="#wave" transform="translate(33 606) scale(0.8)"/>
  <use href="#wave" transform="translate(168 620) scale(0.8)"/>
  <use href="#wave" transform="translate(363 608) scale(0.8)"/>
  <use href="#wave" transform="translate(519 605) scale(0.8)"/>
  <use href="#wave" transform="translate(699 609) scale(0.8)"/>
  <use href="#wave" transform="translate(80 681) scale(1.0)"/>
  <use href="#wave" transform="translate(176 689) scale(1.0)"/>
  <use href="#wave" transform="translate(373 682) scale(1.0)"/>
  <use href="#wave" transform="translate(559 677) scale(1.0)"/>
  <use href="#wave" transform="translate(682 677) scale(1.0)"/>
  <use href="#wave" transform="translate(885 678) scale(1.0)"/>
  <use href="#wave" transform="translate(1001 687) scale(1.0)"/>
  <use href="#wave" transform="translate(1193 670) scale(1.0)"/>
  <use href="#wave" transform="translate(1357 688) scale(1.0)"/>
  <use href="#wave" transform="translate(39 746) scale(1.1)"/>
  <use href="#wave" transform="translate(189 743) scale(1.1)"/>
  <use href="#wave" transform="translate(384 749) scale(1.1)"/>
  <use href="#wave" transform="translate(531 743) scale(1.1)"/>
  <use href="#wave" transform="translate(717 735) scale(1.1)"/>
  <use href="#wave" transform="translate(854 739) scale(1.1)"/>
  <use href="#wave" transform="translate(1023 731) scale(1.1)"/>
  <use href="#wave" transform="translate(1165 731) scale(1.1)"/>
  <use href="#wave" transform="translate(1379 750) scale(1.1)"/>
  <use href="#wave" transform="translate(35 786) scale(1.2)"/>
  <use href="#wave" transform="translate(233 790) scale(1.2)"/>
  <use href="#wave" transform="translate(390 780) scale(1.2)"/>
  <use href="#wave" transform="translate(513 776) scale(1.2)"/>
  <use href="#wave" transform="translate(668 783) scale(1.2)"/>
  <use href="#wave" transform="translate(850 790) scale(1.2)"/>
  <use href="#wave" transform="translate(1070 784) scale(1.2)"/>
  <use href="#wave" transform="translate(1190 775) scale(1.2)"/>
  <use href="#wave" transform="translate(1365 783) scale(1.2)"/>

  <!-- The town, from the hilltop down to the quay -->
  <path d="M880 620q20-130 70-228q90-70 200-84q170-60 350-30v342z" fill="#8db585"/>
  <use href="#cottage" fill="#f3d27f" transform="translate(1130 331) scale(0.8)"/>
  <use href="#cottage" fill="#b9d3c4" transform="translate(1168 323) scale(0.8)"/>
  <use href="#tree" transform="translate(1216 323) scale(0.8)"/>
  <use href="#cottage" fill="#b9d3c4" transform="translate(1222 323) scale(0.8)"/>
  <use href="#cottage" fill="#eeb58c" transform="translate(1261 315) scale(0.8)"/>
  <use href="#townhouse" fill="#f9efdc" transform="translate(1299 312) scale(0.8)"/>
  <use href="#gabled" fill="#f3d27f" transform="translate(1327 311) scale(0.8)"/>
  <use href="#townhouse" fill="#e58f7b" transform="translate(1360 309) scale(0.8)"/>
  <use href="#cottage" fill="#e9c4c0" transform="translate(1388 305) scale(0.8)"/>
  <use href="#townhouse" fill="#eeb58c" transform="translate(1426 307) scale(0.8)"/>
  <use href="#townhouse" fill="#eeb58c" transform="translate(1455 306) scale(0.8)"/>
  <use href="#cottage" fill="#e58f7b" transform="translate(1482 297) scale(0.8)"/>
  <g transform="translate(1270 372)">
    <path d="M-19 0v-150h38V0z" fill="#f1dcb8"/>
    <path d="M-24-150l24-52 24 52z" fill="#4f9486"/>
    <path d="M0-202v-16l14 4-14 4" fill="#d95d4e"/>
    <circle cy="-127" r="13" fill="#fffaf0"/>
    <circle cy="-127" r="10.5" fill="none" stroke-width="1.3" stroke-dasharray="0 5.498"/>
    <path d="M0-136v9l-5 4M-19-106h38" fill="none"/>
    <path d="M-12-76v-16a4 4 0 0 1 8 0v16zM4-76v-16a4 4 0 0 1 8 0v16z" fill="#57527a"/>
  </g>
  <use href="#cottage" fill="#f3d27f" transform="translate(1010 389) scale(0.9)"/>
  <use href="#cottage" fill="#b9d3c4" transform="translate(1053 380) scale(0.9)"/>
  <use href="#cypress" transform="translate(1104 384) scale(0.9)"/>
  <use href="#townhouse" fill="#a9c2d6" transform="translate(1111 384) scale(0.9)"/>
  <use href="#cottage" fill="#f3d27f" transform="translate(1144 379) scale(0.9)"/>
  <use href="#tree" transform="translate(1196 381) scale(0.9)"/>
  <use href="#townhouse" fill="#b9d3c4" transform="translate(1203 381) scale(0.9)"/>
  <use href="#tree" transform="translate(1243 380) scale(0.9)"/>
  <use href="#townhouse" fill="#a9c2d6" transform="translate(1250 380) scale(0.9)"/>
  <use href="#cypress" transform="translate(1290 375) scale(0.9)"/>
  <use href="#townhouse" fill="#eeb58c" transform="translate(1297 375) scale(0.9)"/>
  <use href="#gabled" fill="#eeb58c" transform="translate(1331 368) scale(0.9)"/>
  <use href="#townhouse" fill="#e9c4c0" transform="translate(1368 368) scale(0.9)"/>
  <use href="#cypress" transform="translate(1407 373) scale(0.9)"/>
  <use href="#gabled" fill="#f9efdc" transform="translate(1415 373) scale(0.9)"/>
  <use href="#gabled" fill="#b9d3c4" transform="translate(1451 364) scale(0.9)"/>
  <use href="#cottage" fill="#e58f7b" transform="translate(1485 368) scale(0.9)"/>
  <use href="#cottage" fill="#e9c4c0" transform="translate(945 438) scale(1)"/>
  <use href="#gabled" fill="#f3d27f" transform="translate(994 441) scale(1)"/>
  <use href="#cypress" transform="translate(1039 436) scale(1)"/>
  <use href="#townhouse" fill="#eeb58c" transform="translate(1048 436) scale(1)"/>
  <use href="#gabled" fill="#f3d27f" transform="translate(1084 435) scale(1)"/>
  <use href="#cottage" fill="#e9c4c0" transform="translate(1122 436) scale(1)"/>
  <use href="#tree" transform="translate(1179 430) scale(1)"/>
  <use href="#gabled" fill="#e9c4c0" transform="translate(1188 430) scale(1)"/>
  <use href="#tree" transform="translate(1237 430) scale(1)"/>
  <use href="#townhouse" fill="#f6e3c0" transform="translate(1246 430) scale(1)"/>
  <use href="#cypress" transform="translate(1289 428) scale(1)"/>
  <use href="#townhouse" fill="#a9c2d6" transform="translate(1298 428) scale(1)"/>
  <use href="#cypress" transform="translate(1340 432) scale(1)"/>
  <use href="#townhouse" fill="#a9c2d6" transform="translate(1349 432) scale(1)"/>
  <use href="#cottage" fill="#f9efdc" transform="translate(1382 425) scale(1)"/>
  <use href="#gabled" fill="#e9c4c0" transform="translate(1431 429) scale(1)"/>
  <use href="#townhouse" fill="#e9c4c0" transform="translate(1468 426) scale(1)"/>
  <use href="#tree" transform="translate(928 502) scale(1.05)"/>
  <use href="#cottage" fill="#e58f7b" transform="translate(938 502) scale(1.05)"/>
  <use href="#townhouse" fill="#b9d3c4" transform="translate(986 500) scale(1.05)"/>
  <use href="#cypress" transform="translate(1033 494) scale(1.05)"/>
  <use href="#cottage" fill="#eeb58c" transform="translate(1042 494) scale(1.05)"/>
  <use href="#cottage" fill="#e9c4c0" transform="translate(1094 497) scale(1.05)"/>
  <use href="#cypress" transform="translate(1153 497) scale(1.05)"/>
  <use href="#cottage" fill="#f9efdc" transform="translate(1163 497) scale(1.05)"/>
  <use href="#townhouse" fill="#f9efdc" transform="translate(1211 487) scale(1.05)"/>
  <use href="#gabled" fill="#e9c4c0" transform="translate(1250 491) scale(1.05)"/>
  <use href="#cottage" fill="#b9d3c4" transform="translate(1292 493) scale(1.05)"/>
  <use href="#tree" transform="translate(1352 490) scale(1.05)"/>
  <use href="#townhouse" fill="#e58f7b" transform="translate(1361 490) scale(1.05)"/>
  <use href="#townhouse" fill="#f9efdc" transform="translate(1400 487) scale(1.05)"/>
  <use href="#cottage" fill="#eeb58c" transform="translate(1436 487) scale(1.05)"/>
  <use href="#gabled" fill="#f9efdc" transform="translate(1483 483) scale(1.05)"/>
  <use href="#townhouse" fill="#f6e3c0" transform="translate(905 552) scale(1.1)"/>
  <use href="#cottage" fill="#eeb58c" transform="translate(945 552) scale(1.1)"/>
  <use href="#townhouse" fill="#eeb58c" transform="translate(996 553) scale(1.1)"/>
  <use href="#townhouse" fill="#f3d27f" transform="translate(1032 552) scale(1.1)"/>
  <use href="#townhouse" fill="#f3d27f" transform="translate(1072 550) scale(1.1)"/>
  <use href="#tree" transform="translate(1150 515) scale(1.7)"/>
  <use href="#tree" transform="translate(1185 522) scale(1.5)"/>
  <use href="#townhouse" fill="#f9efdc" transform="translate(1215 548) scale(1.1)"/>
  <use href="#cottage" fill="#a9c2d6" transform="translate(1255 550) scale(1.1)"/>
  <use href="#gabled" fill="#a9c2d6" transform="translate(1309 547) scale(1.1)"/>
  <use href="#cypress" transform="translate(1361 546) scale(1.1)"/>
  <use href="#cottage" fill="#f9efdc" transform="translate(1372 546) scale(1.1)"/>
  <use href="#tree" transform="translate(1432 540) scale(1.1)"/>
  <use href="#gabled" fill="#e9c4c0" transform="translate(1443 540) scale(1.1)"/>
  <use href="#cottage" fill="#b9d3c4" transform="translate(1486 543) scale(1.1)"/>
  <use href="#cottage" fill="#f9efdc" transform="translate(1125 572) scale(1.6)"/>
  <use href="#townhouse" fill="#e9c4c0" transform="translate(890 615) scale(1.1)"/>
  <use href="#cottage" fill="#eeb58c" transform="translate(925 615) scale(1.1)"/>
  <use href="#townhouse" fill="#f3d27f" transform="translate(974 615) scale(1.1)"/>
  <use href="#cottage" fill="#b9d3c4" transform="translate(1009 615) scale(1.1)"/>
  <use href="#townhouse" fill="#f6e3c0" transform="translate(1057 615) scale(1.1)"/>
  <use href="#townhouse" fill="#a9c2d6" transform="translate(1092 615) scale(1.1)"/>
  <use href="#cottage" fill="#b9d3c4" transform="translate(1128 615) scale(1.1)"/>
  <use href="#cottage" fill="#f3d27f" transform="translate(1176 615) scale(1.1)"/>
  <use href="#townhouse" fill="#eeb58c" transform="translate(1224 615) scale(1.1)"/>
  <use href="#townhouse" fill="#f6e3c0" transform="translate(1260 615) scale(1.1)"/>
  <use href="#townhouse" fill="#eeb58c" transform="translate(1295 615) scale(1.1)"/>
  <use href="#cottage" fill="#b9d3c4" transform="translate(1330 615) scale(1.1)"/>
  <use href="#cottage" fill="#b9d3c4" transform="translate(1378 615) scale(1.1)"/>
  <use href="#cottage" fill="#e58f7b" transform="translate(1427 615) scale(1.1)"/>
  <use href="#townhouse" fill="#a9c2d6" transform="translate(1475 615) scale(1.1)"/>
  <path d="M1000 566l4 8 4-8zM1014 569l4 8 4-8zM1028 572l4 8 4-8zM1042 574l4 8 4-8zM1056 576l4 8 4-8zM1070 577l4 8 4-8zM1084 578l4 8 4-8zM1098 578l4 8 4-8zM1112 578l4 8 4-8zM1126 577l4 8 4-8zM1140 576l4 8 4-8zM1154 574l4 8 4-8zM1168 572l4 8 4-8zM1182 569l4 8 4-8zM1196 566l4 8 4-8zM1210 569l4 8 4-8zM1224 572l4 8 4-8zM1238 574l4 8 4-8zM1252 576l4 8 4-8zM1266 577l4 8 4-8zM1280 578l4 8 4-8zM1294 578l4 8 4-8zM1308 578l4 8 4-8zM1322 577l4 8 4-8zM1336 576l4 8 4-8zM1350 574l4 8 4-8zM1364 572l4 8 4-8zM1378 569l4 8 4-8zM1392 566l4 8 4-8zM1406 569l4 8 4-8zM1420 572l4 8 4-8zM1434 574l4 8 4-8zM1448 576l4 8 4-8zM1462 577l4 8 4-8zM1476 578l4 8 4-8z" fill="#d95d4e" stroke-width=".4"/>
  <path d="M850 615h650v28H850z" fill="#c9b39a"/>
  <path d="M850 624h650M850 634h650" stroke-width=".4" stroke-dasharray="26 5"/>

  <!-- The cat -->
  <g transform="translate(1152 501.5)" stroke-width=".45" fill="#f0a04b">
    <path d="M5-1q9 1 8-7t3-8q2 1 0 2.5t-.5 6Q15 2 4 1z"/>
    <path d="M-6 0q-3-9 3-15h6q6 6 4 15z"/>
    <path d="M-2.5 0q-2-8 2.5-12q4.5 4 2.5 12zM0 0v-5" fill="#fff3da" stroke-width=".25"/>
    <path d="M-5.5-18l-.3-7.5 4 3h3.6l4-3-.3 7.5a5.5 4.5 0 0 1-11 0z"/>
    <path d="M-2.3-19h0M2.3-19h0" stroke-width="1.3"/>
    <path d="M-1.4-16q1.4.6 1.4-1.2q0 1.8 1.4 1.2M-4-17l-4.5-.8M-4-16l-4.5.8M4-17l4.5-.8M4-16l4.5.8" fill="none" stroke-width=".25"/>
  </g>

  <!-- The lighthouse -->
  <path d="M160 352l290-52v92z" fill="url(#beam)" stroke="none"/>
  <path d="M0 640V540l60-20 60-6h86l40 30 30 14 26 48-50 22-110 20z" fill="#8a8299"/>
  <path d="M0 540l60-20 60-6h86l28 21q-70 18-130 8T0 562z" fill="#8db585"/>
  <path d="M60 570l20 40-14 26M170 560l-12 40 22 30M240 565l8 34" fill="none" stroke-opacity=".5"/>
  <use href="#cottage" fill="#f9efdc" transform="translate(92 516) scale(.9)"/>
  <g transform="translate(160 526)">
    <path d="M-24 0l10-160h28L24 0z" fill="#fff8ec"/>
    <path d="M-22-32l2-32h40l2 32zM-18-96l2-32h32l2 32z" fill="#d95d4e"/>
    <path d="M-11-164v-20h22v20zM-4-164v-20M4-164v-20" fill="#ffe27a"/>
    <path d="M-15-184q15-22 30 0zM0-195v-7M-20-158v-6h40v6z" fill="#3d5668"/>
    <path d="M-5 0v-13a5 5 0 0 1 10 0V0z" fill="#51708c"/>
    <use href="#window" x="-3.5" y="-85"/><use href="#window" x="-3.5" y="-148"/>
  </g>

  <!-- The boats and the whale -->
  <g transform="translate(660 660)">
    <path d="M-30 0v-132M28 0v-150M70-8l38-16L28-146M-30-128l-52 116" fill="none"/>
    <path d="M-56-24q10-26 2-50h48q14 24 2 50zM-49-82q7-18 2-36h36q10 18 2 36zM2-26q10-30 2-58h50q14 28 2 58zM9-92q7-22 2-42h36q10 20 2 42zM64-86l38 60-36 4q6-30-2-64z" fill="#fff8ec"/>
    <path d="M28-150l20 4-20 5M-30-132l16 3-16 5" fill="#d95d4e"/>
    <path d="M-86-16h30l4 8H78Q68 20 48 26H-66Q-82 12-86-16z" fill="#7b4a3f"/>
    <path d="M-80 2H72" stroke="#e7b04f" stroke-width="2.5"/>
    <path d="M-52 12H50" stroke="#ffe79a" stroke-width="4.5" stroke-dasharray="0 16"/>
  </g>
  <use href="#dinghy" transform="translate(380 570) scale(0.7)"/>
  <use href="#dinghy" transform="translate(820 540) scale(0.6)"/>
  <use href="#dinghy" transform="translate(960 690) scale(1.2)"/>
  <use href="#dinghy" transform="translate(1130 720) scale(1.4)"/>
  <use href="#dinghy" transform="translate(1290 680) scale(1.1)"/>
  <use href="#dinghy" transform="translate(1410 745) scale(1.5)"/>
  <g transform="translate(290 738)">
    <path d="M-70 0c-4-50 70-50 104-18q20 12 26-14q-16-4-16-18q14 0 21 9q8-9 21-7q-2 14-16 17Q70-6 58 0z" fill="#46587f"/>
    <path d="M-69-8q20 6 34-2" fill="none"/><circle cx="-32" cy="-18" r="2" fill="#fff"/>
    <path d="M-30-42q0-24-16-22M-30-42q0-26 16-24M-30-42v-30M-84 1q10 6 20 0q10 6 20 0q10 6 20 0q10 6 20 0q10 6 20 0q10 6 20 0q10 6 20 0q10 6 20 0" fill="none" stroke="#eef9f2" stroke-width="2.2"/>
  </g>
  <use href="#gull" transform="translate(240 300) scale(1)"/>
  <use href="#gull" transform="translate(270 282) scale(0.8)"/>
  <use href="#gull" transform="translate(90 310) scale(0.8)"/>
  <use href="#gull" transform="translate(600 90) scale(0.7)"/>
  <use href="#gull" transform="translate(780 70) scale(0.6)"/>
  <use href="#gull" transform="translate(960 190) scale(1)"/>
  <use href="#gull" transform="translate(990 172) scale(0.8)"/>
  <use href="#gull" transform="translate(790 590) scale(1)"/>
  <use href="#gull" transform="translate(560 560) scale(0.8)"/>
</svg>
