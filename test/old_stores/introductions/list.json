{"items":[{"id":"1f89010807673a5be939c199985e2137","quarter":"2027-Q1","grade":"medium","status":"introduced","own_targets":[{"locus":{"type":"gene","crop":"wheat","name":"Rht-B1"},"trait":"height","method":"editing"}],"partner":{"lab":"Avena Unit","contact":"lab3@example.org","targets":[{"locus":{"type":"gene","crop":"wheat","name":"Rht-B1"},"trait":"height","method":"mapping"}]}},{"id":"4a0e83ca417cb0fea6cde6252d72ce79","quarter":"2027-Q1","grade":"high","status":"introduced","own_targets":[{"locus":{"type":"gene","crop":"wheat","name":"Rht-B1"},"trait":"height","method":"editing"}],"partner":{"lab":"Zea Group","contact":"lab0@example.org","targets":[{"locus":{"type":"gene","crop":"wheat","name":"Rht-B1"},"trait":"height","method":"editing"}]}},{"id":"97f6fe7e1e110b70a6806435fc89021e","quarter":"2027-Q1","grade":"high","status":"introduced","own_targets":[{"locus":{"type":"gene","crop":"wheat","name":"Rht-B1"},"trait":"height","method":"editing"}],"partner":{"lab":"Oat Lab","contact":"lab2@example.org","targets":[{"locus":{"type":"gene","crop":"wheat","name":"Rht-B1"},"trait":"height","method":"editing"}]}},{"id":"d3262790c4a896471d1336c498de0451","quarter":"2027-Q1","grade":"high","status":"introduced","own_targets":[{"locus":{"type":"gene","crop":"wheat","name":"Rht-B1"},"trait":"height","method":"editing"}],"partner":{"lab":"barley lab","contact":"lab1@example.org","targets":[{"locus":{"type":"gene","crop":"wheat","name":"Rht-B1"},"trait":"height","method":"editing"}]}}],"next":null,"left_out":0}