{"course":"066467e5783b58b85138c9aca7910687","name":"Long","voided_controls":[],"results":[{"entry":"066467e5784328a1e4da5dd93f23b626","name":"Anne","status":"ranked","place":1,"seconds":2400,"has_conflict":false},{"entry":"066467e5784af83f0bd41f4eac8a6d74","name":"Bob","status":"ranked","place":2,"seconds":32400,"has_conflict":false},{"entry":"066467e57852c82325fa61a6328c3657","name":"Cy","status":"not_ranked","place":null,"seconds":null,"has_conflict":false},{"entry":"066467e5785a98fccfae514b1577a99a","name":"Di","status":"no_download","place":null,"seconds":null,"has_conflict":false}]}
