"""A dispatcher with two stale checks, and two ways to avoid them."""
import asyncio

from fleet import plan_route, send_courier


class Dispatcher:
    def __init__(self):
        self.lock = asyncio.Lock()
        self.free_vans = []

    async def dispatch(self, parcel, courier):
        if parcel.courier is None:
            route = await plan_route(parcel)
            parcel.courier = courier
            send_courier(courier, route)

    async def dispatch_carefully(self, parcel, courier):
        if parcel.courier is None:
            route = await plan_route(parcel)
            if parcel.courier is None:
                parcel.courier = courier
                send_courier(courier, route)

    async def load(self, parcel):
        async with self.lock:
            if self.free_vans:
                await plan_route(parcel)
                parcel.van = self.free_vans.pop()

    async def service_vans(self):
        async with self.lock:
            self.free_vans.clear()

    def lend_van(self):
        return self.free_vans.pop()
