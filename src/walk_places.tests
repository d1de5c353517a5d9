import ./samples { mismatch }

test "a parcel is still shared when it's in a task's own dataclass or list" {
  expect mismatch("""
    @dataclass
    class Job:
        parcel: object
    async def dispatch(parcel):
        job = Job(parcel)
        if job.parcel.courier is None:  # R
            job.parcel.courier = await plan()  # P W A
    async def load(depot):
        batch = list(depot.vans)
        audit.append(batch)
        for van in batch:
            if van.driver is None:  # R
                van.driver = await hire()  # P W A
    audit = []
    """)
    == none
}

test "what a class keeps is shared, however it's reached" {
  pool = each("Pool", "type(self)", "self.__class__", "self")
  expect mismatch("""
    class Pool:
        links = dict()
        async def _link(self, host):
            if host not in {pool}.links:  # R
                {pool}.links[host] = await dial(host)  # P W A
    async def handle(host): await Pool()._link(host)
    """)
    == none
}
