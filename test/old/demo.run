{"columns":40,"rows":2,"clips":[{"act":"prompt","delay":0,"length":6404,"pieces":[{"at":4627,"bytes":"G10xMzM7RDtvbmN1ZTsyMjA3Bw=="},{"at":5849,"bytes":"G10xMzM7RDtvbmN1ZTsyMjA4Bw=="},{"at":6404,"bytes":"G1s/MjAwNGgbWzE7MzJtJBtbMG0gG10xMzM7QjtvbmN1ZTsxOzAH"}]},{"act":"pause","delay":100000,"length":100202,"pieces":[]},{"act":{"shell_key":"."},"delay":0,"length":0,"pieces":[]},{"act":{"shell_key":"/"},"delay":11827,"length":12383,"pieces":[{"at":241,"bytes":"Lg=="}]},{"act":{"shell_key":"x"},"delay":5967,"length":6352,"pieces":[{"at":217,"bytes":"Lw=="}]},{"act":"shell_enter","delay":18206,"length":19450,"pieces":[{"at":180,"bytes":"eA=="}]},{"act":{"result":"B"},"delay":0,"length":2004811,"pieces":[{"at":185,"bytes":"DQobWz8yMDA0bA0="},{"at":262,"bytes":"G10xMzM7QztvbmN1ZQc="},{"at":2004811,"bytes":"Qg=="}]},{"act":"hold","delay":100000,"length":1157,"pieces":[{"at":0,"bytes":"DQo="},{"at":1157,"bytes":"G10xMzM7RDtvbmN1ZTsyMjExBw=="}]},{"act":"prompt","delay":0,"length":3119,"pieces":[{"at":2575,"bytes":"G10xMzM7RDtvbmN1ZTsyMjEyBw=="},{"at":3119,"bytes":"G1s/MjAwNGgbWzE7MzJtJBtbMG0gG10xMzM7QjtvbmN1ZTsyOzAH"}]},{"act":"pause","delay":100000,"length":100390,"pieces":[]}]}