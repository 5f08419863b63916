Reference,Date,Account,Vendor,Memo,Amount
AP-2204,2022-04-18,Legal,Hale & Finch LLP,Trademark opposition,41000
AP-2209,2022-09-27,Legal,Hale & Finch LLP,Landlord dispute,53000
JE-2212,2022-12-31,Cost of goods,,Expired stock written off at year-end count,71000
AP-2303,2023-03-14,Legal,Hale & Finch LLP,Employment lawsuit,78000
PR-2306,2023-06-30,Wages,,Severance for closing the night shift,63000
AP-2310,2023-10-09,Legal,Hale and Finch,Employment lawsuit settled,63000
JE-2312,2023-12-31,Cost of goods,,Expired stock written off at year-end count,96000
AP-2402,2024-02-20,Legal,Hale & Finch LLP,Labeling complaint,46000
AP-2408,2024-08-12,Legal,Hale & Finch LLP,Co-packer dispute,72000
AP-2412,2024-12-16,Marketing,Marlowe Studio,Rebrand: concepts and naming,31500
JE-2412,2024-12-31,Cost of goods,,Obsolete stock written off,102000
AP-2501,2025-01-24,Marketing,Marlowe Studio,Rebrand: packaging artwork,48000
AP-2502,2025-02-11,Exceptional items,Hale & Finch LLP,Distributor lawsuit: pleadings,54000
AP-2503,2025-03-06,Marketing,Marlowe Studio,Rebrand: van livery and signs,26000
AP-2504,2025-03-28,Systems,Northgate ERP,ERP migration: build,64500
JE-2504,2025-04-30,Restructuring,,Provision for sales team severance,165000
AP-2505,2025-05-19,Exceptional items,Hale & Finch LLP,Distributor lawsuit: discovery,83000
AP-2506,2025-06-13,Consulting,Brightwater Advisors,Process mapping before ERP go-live,42000
AP-2507,2025-07-08,Systems,Northgate ERP,ERP migration: cutover and training,42000
AP-2508,2025-08-21,Flood damage,Tidewell Restoration,Dock Street flood: pump-out and drying,88400
AP-2509,2025-09-15,Flood damage,Coldline Refrigeration,Dock Street flood: freezer repairs,124000
AP-2510,2025-09-30,Consulting,Brightwater Advisors,Sale readiness review,54000
AP-2511,2025-10-22,Exceptional items,Hale & Finch LLP,Distributor lawsuit: mediation,49000
AP-2512,2025-11-07,Events,The Boathouse,Founder's retirement dinner,38200
JE-2511,2025-11-30,Restructuring,,Unused part of JE-2504 released,-45000
JE-2512,2025-12-31,Exceptional items,,Discontinued stock written off,88000
CR-2602,2026-02-17,Flood damage,Granite Mutual,Dock Street flood: insurer's payout on AP-2509,-95000
AP-2603,2026-03-23,Legal,Hale & Finch LLP,Supplier dispute,67000
JE-2605,2026-05-31,Cost of goods,,Short-dated stock written off,46000
