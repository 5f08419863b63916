Claim,Amount,Entries,Reason
Distributor lawsuit,186000,AP-2502; AP-2505; AP-2511,A dispute with a former distributor. It has been settled and nothing like it is expected again.
Dock Street flood,212400,AP-2508; AP-2509,A once-in-fifty-years storm flooded the cold store.
ERP migration,148500,AP-2504; AP-2506; AP-2507,We replaced our accounting and warehouse systems. The project is finished.
Advisers on the sale,96000,AP-2506; AP-2510,Consultants hired only to prepare the company for sale.
Sales team severance,165000,JE-2504,A single restructuring of the field sales team.
Stock write-off,88000,JE-2512,An unusual loss on a discontinued line of soups.
Rebrand,120000,AP-2412; AP-2501; AP-2503; AP-2590,The first new look in the company's history.
Founder's retirement dinner,38200,AP-2512,She can only retire once.
