-- The catalog that a new database starts with. This is a migration, so add later tasks by the API.
insert into task (code, name, work, dimension, parts)
select code, name, work, dimension, jsonb_build_array(jsonb_build_object('task', code, 'percent', 100))
from (values
  ('tear-off',        'Tear off shingles',        'roofing',    'area'),
  ('underlayment',    'Install underlayment',     'roofing',    'area'),
  ('shingles',        'Install shingles',         'roofing',    'area'),
  ('decking',         'Replace roof decking',     'decking',    'area'),
  ('drip-edge',       'Install drip edge',        'roof-trim',  'length'),
  ('ridge-cap',       'Install ridge cap',        'roof-trim',  'length'),
  ('roof-vent',       'Replace roof vent',        'roof-trim',  'count'),
  ('drywall-removal', 'Remove drywall',           'drywall',    'area'),
  ('drywall-hanging', 'Hang drywall',             'drywall',    'area'),
  ('drywall-finish',  'Tape and finish drywall',  'drywall',    'area'),
  ('insulation',      'Replace insulation',       'insulation', 'area'),
  ('paint',           'Prime and paint',          'painting',   'area'),
  ('carpet',          'Replace carpet and pad',   'flooring',   'area'),
  ('baseboard',       'Replace baseboard',        'flooring',   'length'),
  ('window',          'Replace window',           'windows',    'count'),
  ('dehumidifier',    'Run a dehumidifier',       'drying',     'time'),
  ('debris',          'Haul away debris',         'cleanup',    'volume')
) as basic (code, name, work, dimension);

insert into task (code, name, work, dimension, parts) values
  ('roof-replacement', 'Replace shingle roof', 'roofing', 'area',
   '[{"task": "tear-off", "percent": 20}, {"task": "underlayment", "percent": 10}, {"task": "shingles", "percent": 70}]'),
  ('drywall-replacement', 'Replace drywall', 'drywall', 'area',
   '[{"task": "drywall-removal", "percent": 15}, {"task": "drywall-hanging", "percent": 45}, {"task": "drywall-finish", "percent": 40}]')
