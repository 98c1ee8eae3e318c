id,customer,date,kind,edition,through,months,refunds
t1,1042,2024-12-18,trial,pro,2024-12-31,,
p1,1042,2025-01-01,payment,pro,2025-12-31,,
c1,1042,2025-11-20,cancel,,,,
r2,2077,2026-03-04,refund,,,,p2
p2,2077,2026-03-01,payment,basic,2026-03-31,,
p2,2077,2026-03-01,payment,basic,2026-03-31,,
p3,3001,2026-12-01,payment,basic,2027-11-30,,
u3,3001,2027-01-02,upgrade,pro,,,
g3,3001,2027-01-03,gift,pro,,1,
p4,4500,2026-12-01,payment,basic,2026-12-31,,
f4,4500,2027-01-01,failed_payment,,,,
p5,5120,2026-10-01,payment,pro,2027-09-30,,
r5,5120,2027-01-06,refund,,2027-01-31,,p5
