2021-04-01  The network is founded for ¥272,000

  Paid by   Amount
  101      ¥14,000
  102      ¥14,000
  103      ¥14,000
  104      ¥14,000
  201      ¥22,000
  202      ¥22,000
  203      ¥22,000
  204      ¥22,000
  301      ¥32,000
  302      ¥32,000
  303      ¥32,000
  304      ¥32,000

2023-04-01  305 joins at switch-3 for ¥21,704

  Part        Value  Users     Fee
  switch-3  ¥19,202      5  ¥3,840
  riser-3   ¥35,558      5  ¥7,111
  riser-2   ¥56,893      9  ¥6,321
  router    ¥57,621     13  ¥4,432

  Refund to  Amount
  301        ¥3,899
  302        ¥3,897
  303        ¥3,896
  304        ¥3,897
  201        ¥1,159
  202        ¥1,160
  203        ¥1,160
  204        ¥1,160
  101          ¥369
  102          ¥369
  103          ¥369
  104          ¥369

2024-03-20  202 leaves

2024-04-10  205 joins at switch-2 for ¥13,014

  Part        Value  Users     Fee
  switch-2  ¥16,738      4  ¥4,184
  riser-2   ¥53,242      9  ¥5,915
  router    ¥37,905     13  ¥2,915

  Refund to   Amount
  202        ¥13,014

2026-05-01  drop-105 is installed for ¥8,000

  Paid by  Amount
  105      ¥8,000

2026-05-01  105 joins at drop-105 for ¥2,360

  Part        Value  Users     Fee
  drop-105   ¥8,000      1      ¥0
  switch-1  ¥11,802      5  ¥2,360
  router         ¥0     14      ¥0

  Refund to  Amount
  101          ¥590
  102          ¥590
  103          ¥590
  104          ¥590

2026-09-15  router is replaced for ¥110,000

  Paid by  Amount
  101      ¥7,858
  102      ¥7,858
  103      ¥7,857
  104      ¥7,857
  201      ¥7,857
  203      ¥7,857
  204      ¥7,857
  301      ¥7,857
  302      ¥7,857
  303      ¥7,857
  304      ¥7,857
  305      ¥7,857
  205      ¥7,857
  105      ¥7,857

Accounts

  Household     Paid  Refunded  Net cost  Connected
  101        ¥21,858      ¥959   ¥20,899        yes
  102        ¥21,858      ¥959   ¥20,899        yes
  103        ¥21,857      ¥959   ¥20,898        yes
  104        ¥21,857      ¥959   ¥20,898        yes
  201        ¥29,857    ¥1,159   ¥28,698        yes
  202        ¥22,000   ¥14,174    ¥7,826         no
  203        ¥29,857    ¥1,160   ¥28,697        yes
  204        ¥29,857    ¥1,160   ¥28,697        yes
  301        ¥39,857    ¥3,899   ¥35,958        yes
  302        ¥39,857    ¥3,897   ¥35,960        yes
  303        ¥39,857    ¥3,896   ¥35,961        yes
  304        ¥39,857    ¥3,897   ¥35,960        yes
  305        ¥29,561        ¥0   ¥29,561        yes
  205        ¥20,871        ¥0   ¥20,871        yes
  105        ¥18,217        ¥0   ¥18,217        yes
