specialties/army-91b {"name":"Wheeled Vehicle Mechanic"}
specialties/army-68w {"name":"Combat Medic Specialist"}
skills/diesel {"name":"Diesel engine repair"}
skills/hydraulics {"name":"Hydraulic systems"}
skills/electrical {"name":"Electrical troubleshooting"}
skills/driving {"name":"Heavy vehicle operation"}
skills/trauma {"name":"Trauma care"}
skills/inventory {"name":"Inventory control"}
licenses/cdl {"name":"Commercial Driver's License","aliases":["CDL"]}
licenses/emt {"name":"Emergency Medical Technician","aliases":["EMT"]}
duties/engines {"question":"Did you diagnose and repair diesel engines?","statement":"Diagnosed and repaired diesel engines","specialties":["army-91b"],"skills":["diesel"]}
duties/recovery {"question":"Did you drive a wrecker to recover vehicles?","statement":"Drove heavy tow trucks to recover disabled vehicles","specialties":["army-91b"],"skills":["driving"]}
duties/casualties {"question":"Did you treat casualties?","statement":"Assessed and stabilized injured patients","specialties":["army-68w"],"skills":["trauma"]}
duties/property {"question":"Did you sign for and inventory equipment?","statement":"Tracked and audited equipment inventories","specialties":[],"skills":["inventory"]}
courses/safety {"name":"Shop Safety","hours":10}
courses/fluid-power {"name":"Fluid Power","hours":40,"teaches":["hydraulics"],"prerequisites":["safety"]}
courses/circuits {"name":"Vehicle Circuits","hours":40,"teaches":["electrical"],"prerequisites":["safety"]}
courses/equipment {"name":"Heavy Equipment Systems","hours":60,"teaches":["hydraulics","electrical"],"prerequisites":["safety"]}
courses/cdl-prep {"name":"CDL Preparation","hours":160,"teaches":["driving"],"prepares_for":["cdl"]}
courses/cpr {"name":"CPR","hours":6,"waived_by":[{"skill":"trauma","months":12,"within_months":36},{"license":"emt"}]}
courses/emt-bridge {"name":"EMT Bridge","hours":80,"prepares_for":["emt"],"prerequisites":["cpr"],"requires":[{"skill":"trauma","months":24,"independence":"independent"}]}
courses/emt-basic {"name":"EMT Basic Course","hours":150,"teaches":["trauma"],"prepares_for":["emt"],"prerequisites":["cpr"]}
occupations/diesel-mechanic {"name":"Diesel Mechanic","skills":[{"skill":"diesel","months":24,"independence":"independent","within_months":120}]}
occupations/equipment-technician {"name":"Heavy Equipment Technician","skills":[{"skill":"diesel","months":12},{"skill":"hydraulics"},{"skill":"electrical"}]}
occupations/truck-driver {"name":"Truck Driver","skills":[{"skill":"driving","months":6,"accepts_training":true}],"licenses":["cdl"]}
occupations/ambulance-crew {"name":"Ambulance Crew Member","skills":[{"skill":"trauma","within_months":36}],"licenses":["emt"]}
